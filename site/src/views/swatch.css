.swatch {
  display: inline-block;
  flex: none;
  width: var(--swatch-size, 0.95rem);
  height: var(--swatch-size, 0.95rem);
  border-radius: 50%;
  box-shadow: inset 0 0 0 1px light-dark(#0003, #fff4);
}
