# Notes

## Open questions about the spec
- **What does a leak cost?** The spec only says that it spills. If that were free, pouring would always be right and a gap would threaten nobody. So a leak loses the points that the pour would have won, and the pixels that it spills on are out of play.
- **Does each stroke leave out a few pixels, or each player?** Each player, since an outline only "may" hide a gap. A side has a few gaps for the whole game, and needn't use them.
- **What's an open edge?** The side that two pixels share, when neither is inked. Corners aren't edges, so a diagonal stroke holds paint.
- **What stops the first pour, or the first leak, from taking the whole canvas?** Only a small region can be poured, and the canvas starts divided into panels by solid lines.
- **Should the computer say what chance it gave a pour?** The spec doesn't ask for it, and its real estimate can give away a gap of its own that lies behind your wall. So it states the chance from what both sides can see, which now and then differs from the one that it acted on. If you wall in one of its gaps, it may even take a risk and state no chance, as though it were sure. The alternative is never to state one.
- **Should the computer pass first when it's behind?** It does when no stroke or pour looks worth it, though you can then pass and win. It takes a long shot only after your pass. The alternative is to take those shots before any pass, which would win it a few more games, and end many with a string of leaks.
- **Should its own traps be harder to read?** It leaves a solid shape of its own for a turn only one time in five, so about nine in ten of those that it leaves are traps. Waiting more often would hide them better, and give you more chances to take the solid ones.
- **Does the seed have to withstand a cheat?** A new game's seed is below a million, so that it's easy to type again. A script can try them all in minutes, match the panels and the first few replies, and read the computer's gaps from a replay. The alternative is a seed of up to 20 digits.

## Rules that must always hold
1. Paint reaches exactly the pixels that are connected to the pour by open edges.
2. A gap is fixed when its stroke is drawn. It never moves, closes or appears later.
3. The computer doesn't know my undiscovered gaps, and I'm not shown its gaps until the game is over.
4. A pour scores its region if it holds, and never if it leaks.
5. Nobody paints or draws over a fill.
6. A move that's refused costs me nothing.
7. The final picture shows every fill and every hole.
8. A legal move is accepted, and the shapes on offer are exactly those that can be poured.
9. If I pass while the computer is ahead, it passes too, and wins.

## Other rules that a player would notice
- The canvas is 26 by 13. Its six panels vary with the seed, and their frame has no gaps.
- A stroke may be one pixel. It can't cover another stroke, a gap, the frame or paint, so a gap can't be patched, only fenced off.
- A gap is discovered when paint reaches it. Paint that fills a gap and gets no further still holds, and the gap's pixel scores nothing.
- Your own gaps leak your own paint, and you aren't warned. Scores can be negative, and equal scores are a tie.
- With no strokes left and nothing to pour, you pass automatically.
- After a pour that it wasn't sure of, the computer says what chance it gave it, which is at most 99%. It's sure of a shape that would hold even if every pixel that might be a hidden gap of yours were one. In deciding whether and what to say, it counts as ink any gap of its own that was hidden before the pour, or it would give them away.
- The end of the input resigns, as `quit` does. Resigning loses whatever the score, and still shows the final picture.
- Commands ignore case, and an empty line is `look`.
