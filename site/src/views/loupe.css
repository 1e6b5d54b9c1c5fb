.loupe { display: flex; align-items: center; margin-block: -0.4rem; font-variant-numeric: lining-nums tabular-nums }
#power { width: 2.5rem; text-align: center }

/* There's room for two lines, so that a long reading moves nothing. */
p {
  display: grid;
  flex: 1;
  align-items: center;
  min-height: 2lh;
  margin: 0 0 0 0.75rem;
  font-size: 0.95rem;
  line-height: 1.2;
}
