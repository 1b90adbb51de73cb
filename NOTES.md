# Notes

## Open questions about the spec

- **What if a heat that's drawn later brings together two athletes who already have the same
  label?** They can't both keep it and be told apart. Both labels are withheld and flagged, and
  neither is changed until a person does so. To make that rare, a label that nobody else at the meet
  could have is chosen ahead of an earlier shortening that's only unique within the athlete's heats.
- **Does a case that needs a human decision get a label meanwhile?** No. Its label is blank, because
  a stand-in would have to change later, and might be printed first.
- **May the table give a substitute for a letter that does decompose,** such as `ü` to `ue`? The
  spec has the table only for those that don't. Such a row is obeyed, since someone approved it.

## Rules that must always hold

1. Two athletes who share a heat never get the same label on a display.
2. A label always fits its display: it isn't too long, and has only characters that it can show.
3. An athlete keeps one label per display throughout the event, however often the command is run
   and whatever entries and heats are added. Only a person can change it.
4. A letter with no approved substitute is flagged, and never simply deleted.
5. A name is only shortened in ways that the organizers approved, tried in their order.
6. Nobody is left out: on each display, every athlete has a label or a reason why a person must
   decide.
