# Notes

## Open questions
- **What does "when they weren't before" compare with?** It's taken to mean the choreographer's own marks for the same formation, and not the formation before it.
- **May a pair that's meant to be closer than the spacing get closer still?** The spec allows it, so they may, each by up to the tolerance. A lift or a partner hold may need a small tolerance.
- **What are the tolerance and the spacing?** The spec gives no numbers. They're options, and default to 0.1 m and 0.5 m.
- **What if a show doesn't fit one text message?** The code gets longer, and the command says how many messages it takes. Accuracy is never traded for length.

## Rules that must always hold
1. I have exactly one mark in every formation, and it's under my own number.
2. My mark is within the tolerance of where the choreographer put me.
3. I'm never closer to someone than the required spacing, unless the choreographer put us that close.
4. If I mistype a character, or the message is cut short, I'm told so, and not sent to a wrong mark.
5. Every valid sheet gets a code, however crowded or irregular its formations are.
6. A code means the same marks on every machine, and in every later release.
