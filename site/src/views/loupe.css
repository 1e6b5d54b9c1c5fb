.loupe { display: flex; align-items: center; gap: 0.6rem; margin-block: -0.4rem }

/* There's room for two lines, so that a long reading moves nothing. */
p {
  display: grid;
  flex: 1;
  align-items: center;
  min-height: 2lh;
  margin: 0;
  font-size: 0.95rem;
  font-variant-numeric: lining-nums tabular-nums;
  line-height: 1.2;
}
