# Reviews

## 2027-01-07, at f5c7abd: no bug found
**What I tried, on the built program**
- 2,619 random whole games on the full canvas, with thick walls and several gaps to a stroke, against a separately written model that learns the computer's gaps from the ending. Every picture, pour, score, refusal, automatic pass and ending matched, as did every reply to `check`, `try` and `moves`, and to about 9,500 `cuts`. Verdicts needed up to five gaps. The slowest reply took 44 ms.
- Each of those games again without `check`, `try`, `cuts` and `moves`. It went the same way.
- Pixel names out of range or too long for a number, bytes that aren't UTF-8, tabs, CR LF, no final newline, one gap named three million times, the least and greatest seeds, a closed input, and the program piped into itself.
- Color on a terminal, NO_COLOR, README.md's examples, and the ticket's 15 cases.

**For the owner to decide.** None of these breaks a written rule.
1. **Drawing a cut and then pouring it can lose points.** With `--seed 217`, type `draw k1 o5`, `pour l1`, `draw t9 x13` and `pour u9`. `cuts` offers `draw g1 g1: f2 for 20.` Draw it, and the computer draws c6, inside the shape. `pour f2` then leaks, for -18. The Shapes line does show the new size, and `check` says that it's at risk. Of 3,346 best cuts that I drew, the computer poured 2,492 first, and drew into 13. Should `cuts` warn that the computer moves next?
2. **`moves` doesn't name the computer's hidden gaps,** though the ticket says that a stroke's line names its gaps. With `--seed 1`, after `draw a5 e1 gap c3`, it lists `2. The computer draws d8 to d13.`, which looks solid and has a gap at d11. That keeps NOTES.md's rule 3, and I think that it's right, but the ticket doesn't settle it.

**Known gaps that the owner has already accepted,** tried again
- The computer can take a risk and state no chance, as if it were sure. With `--seed 1`, after `draw a5 e1 gap c3` and `draw e8 e13 gap e11`, it pours a8, leaks for -18, and states none. Such a leak came about once in 18 of my games, which often put a gap against its walls.
- A shape that it draws and then leaves is usually a trap: 330 of 377 first strokes that it didn't pour next had a gap.
- Anyone who knows the seed can quit a replay and read its gaps. A game starts in 0.5 ms, so a script could start all million in about ten minutes.
- Reply times tell a player nothing that they could notice: 1.8 ms for a stroke with a gap, and 1.7 ms for a solid one.
