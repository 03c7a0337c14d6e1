.alert { display: flex; flex-wrap: wrap; align-items: center; gap: 0.5rem; }
p { flex: 1 1 20rem; }

/* It can stay for weeks, and isn't part of any sheet. */
@media print {
  .alert { display: none; }
}
