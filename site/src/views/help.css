h2 { outline: none; }

.example {
  display: grid;
  justify-items: center;
  gap: 0.4rem;
  margin-block: 0.75rem;
  color: #d9cdb8;
  font: 1.05rem var(--font-heading);
}

b { color: var(--chapati); }
.inner { color: var(--egg); }
.result { font-size: 1.3rem; }
