/* A notice gets only the masthead's spare room, so it can't cover or move anything. */
.notice {
  display: -webkit-box;
  flex: 1 1 0;
  overflow: hidden;
  color: var(--alarm);
  font: italic bold 1rem / 1.15 var(--font-heading);
  text-align: center;
  -webkit-box-orient: vertical;
  -webkit-line-clamp: 2;
}

/* Here there's none to spare, which leaves the label on the wheel's stand. */
@media (width < 860px) {
  .notice { display: none }
}
