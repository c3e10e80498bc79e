.swatch {
  display: inline-block;
  flex: none;
  width: 0.95em;
  height: 0.95em;
  border-radius: 50%;
  background-image: radial-gradient(circle at 35% 30%, #fff9, #fff0 55%);
  vertical-align: -0.1em;
}
