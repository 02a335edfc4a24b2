# Notes

## Open questions about the spec
None.

## Rules that must always hold
1. Paint reaches exactly the pixels that are connected to the pour by open edges.
2. A gap is fixed when its stroke is drawn. It never moves, closes or appears later.
3. The computer doesn't know my undiscovered gaps. Until the game is over I'm not shown its own, and `check`, `try`, `cuts` and `moves` tell me nothing about them.
4. A pour scores its region if it holds, and never if it leaks.
5. Nobody paints or draws over a fill.
6. A legal move is accepted, and the shapes on offer are exactly those that can be poured.
7. A refused move, `check`, `try`, `cuts` and `moves` cost me nothing. The game goes exactly as if I hadn't typed them, the computer's replies included.
8. If I pour at once, a shape called safe never leaks, and one said to leak never holds. A stroke that I draw makes just the shapes that `try` or `cuts` promised.
9. `moves` lists every move that has been made once, in order, and the points in the list add up to each side's score.
10. The computer passes and wins if I pass while it's ahead, or if its lead is out of my reach, whatever I do and wherever the gaps are. A lead is out of my reach if I have no strokes left, and on its turn it leads by more than the sizes of all the shapes on offer added together.
11. The final picture shows every fill and every gap.

## Other rules that a player would notice
- A stroke may be one pixel. It can't cover another stroke, a gap, the frame or paint, so a gap can't be patched, only fenced off.
- A gap is discovered when paint reaches it. Paint that fills a gap and gets no further still holds, and the gap's pixel scores nothing.
- My own gaps leak my own paint, and `pour` doesn't warn me. Scores can be negative, and equal scores are a tie.
- After a pour that it wasn't sure of, the computer says what chance it gave it, rounded to a whole number from 1% to 99%, with "an" before 8, 11, 18 and 80 to 89.
- It's sure of a shape that would hold even if every pixel that might be a hidden gap of mine were one. In deciding whether and what to say, it counts as ink any gap of its own that was hidden before the pour, or it would give them away.
- The computer also passes when no stroke or pour looks worth it, even if it's behind. It takes a long shot only after my pass.
- A new game's seed is below a million, so that it's easy to type again.
- The end of the input resigns, as `quit` does. After either, the final score is followed by "You resigned, so the computer wins."
- Commands ignore case, and an empty line is `look`. With more words after it, `moves` is an unknown command.
- A shape or region is named by its first pixel. Verdicts, lists of pixels and a cut's two ends go in reading order: by row, then by column. A list names each pixel once.
- `try` is refused as `draw` is, and `check b2` as `pour b2` is. With no strokes left `cuts` is refused as `draw` is, and otherwise `cuts b2` is refused if b2 is inked, frame or painted.
- Cuts whose shapes and strokes are the same size go by first end, then second end, then the shape's first pixel. Of those whose shapes have the very same pixels, only the first is kept. A cut belongs to the region that its shape lies in, wherever its stroke is.
- `moves` leaves out the chance that the computer gave a pour, and the reason for a pass that was made for me.
