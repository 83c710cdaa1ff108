/* The height is fixed, so that new advice never moves a button from under a finger. */
.foreman {
  display: grid;
  flex: none;
  align-content: center;
  height: 122px;
  padding-inline: 24px;
  border-radius: 10px;
  background: #e6d9b8;
  color: #2b2010;
  font: 1.2rem / 1.25 var(--font-heading);
}

small { color: #6b5530; font: bold 0.72rem / 1.8 var(--font-sans); letter-spacing: 0.1em; text-transform: uppercase }
b { color: #8a2c17; font-size: 1.15em }

@media (width < 860px) {
  .foreman { height: 84px; padding-inline: 12px; font-size: 0.95rem }
  b { font-size: 1em }
}
