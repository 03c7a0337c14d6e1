.progress { gap: 0.3rem; width: 16rem; font-variant-numeric: tabular-nums; }
progress { width: 100%; height: 5px; }
.resume { display: grid; gap: 0.4rem; }
