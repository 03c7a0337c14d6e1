.progress { gap: 0.3rem; width: 16rem; font-variant-numeric: tabular-nums; }
progress { width: 100%; height: 5px; }
.resume { display: grid; gap: 0.4rem; }

/* On a phone the seven days fill several screens, so what a parked driver needs comes first. */
@media (max-width: 640px) {
  .with-sidebar > aside { display: contents; }
  .resume { order: -2; }
  .to-settle { order: -1; }
}
