# Notes

## Open questions about the spec
None.

## Rules that must always hold
1. Paint reaches exactly the pixels that are connected to the pour by open edges.
2. A gap is fixed when its stroke is drawn. It never moves, closes or appears later.
3. The computer doesn't know my undiscovered gaps, and I'm not shown its gaps until the game is over.
4. A pour scores its region if it holds, and never if it leaks.
5. Nobody paints or draws over a fill.
6. A move that's refused costs me nothing.
7. The final picture shows every fill and every hole.
8. A legal move is accepted, and the shapes on offer are exactly those that can be poured.
9. If I pass while the computer is ahead, it passes too, and wins.
10. If I pour at once, a shape called safe never leaks, and one said to leak never holds. A stroke that I draw makes just the shapes that `try` or `cuts` promised.
11. `check`, `try`, `cuts` and `moves` tell me nothing about the computer's undiscovered gaps.
12. The game goes exactly as if I hadn't typed them, the computer's replies included.
13. `moves` lists every move that has been made once, in order, and the points in the list add up to each side's score.
14. Once I have no strokes left, and the computer on its turn leads by more than the sizes of all the shapes on offer added together, it wins, whatever I do and wherever the gaps are.

## Other rules that a player would notice
- The canvas is 26 by 13. Its six panels vary with the seed, and their frame has no gaps.
- A stroke may be one pixel. It can't cover another stroke, a gap, the frame or paint, so a gap can't be patched, only fenced off.
- A gap is discovered when paint reaches it. Paint that fills a gap and gets no further still holds, and the gap's pixel scores nothing.
- Your own gaps leak your own paint, and `pour` doesn't warn you. Scores can be negative, and equal scores are a tie.
- With no strokes left and nothing to pour, you pass automatically.
- After a pour that it wasn't sure of, the computer says what chance it gave it, rounded to a whole number from 1% to 99%, with "an" before 8, 11, 18 and 80 to 89. It's sure of a shape that would hold even if every pixel that might be a hidden gap of yours were one. In deciding whether and what to say, it counts as ink any gap of its own that was hidden before the pour, or it would give them away.
- Once its lead is out of my reach (rule 14), the computer passes on every turn, whatever the shapes' verdicts, and even if it's sure of one. With no shapes, any lead is enough. A lead of exactly their total isn't.
- The computer also passes when no stroke or pour looks worth it, even if it's behind. It takes a long shot only after your pass.
- It leaves a solid shape of its own for a turn only one time in five, so most of those that it leaves are traps.
- A new game's seed is below a million, so that it's easy to type again. It needn't withstand a cheat.
- The end of the input resigns, as `quit` does. Resigning loses whatever the score, and still shows the final picture. The final score is then followed by "You resigned, so the computer wins."
- Commands ignore case, and an empty line is `look`.
- A verdict takes no account of the computer's habits in placing its gaps.
- A shape or region is named by its first pixel. Verdicts, lists of pixels and a cut's two ends go in reading order: by row, then by column.
- `try` is refused as `draw` is, and `check b2` as `pour b2` is. With no strokes left `cuts` is refused as `draw` is, and otherwise `cuts b2` is refused if b2 is inked, frame or painted.
- Cuts go by larger shape, then shorter stroke, then first end, then second end, then the shape's first pixel. Of those whose shapes have the very same pixels, only the first is kept. A cut belongs to the region that its shape lies in, wherever its stroke is.
- Every reply that lists a cut ends with one line that warns that the computer moves next. `No cuts.` and the refusals don't.
- In `moves`, a stroke names the gaps that the picture shows now: all of yours, and those of the computer's that paint has found (rule 3). So its line can gain a gap later. Gaps go in reading order, each once.
- `moves` leaves out the chance that the computer gave a pour, and the reason for a pass that was made for you. With more words after it, it's an unknown command.
