# Reviews

## 2027-01-07, at f5c7abd: no bug found
**What I tried, on the built program**
- 2,619 random whole games on the full canvas, with thick walls and several gaps to a stroke, against a separately written model that learns the computer's gaps from the ending. Every picture, pour, score, refusal, automatic pass and ending matched, as did every reply to `check`, `try` and `moves`, and to about 9,500 `cuts`. Verdicts needed up to five gaps. The slowest reply took 44 ms.
- Each of those games again without `check`, `try`, `cuts` and `moves`. It went the same way.
- Pixel names out of range or too long for a number, bytes that aren't UTF-8, tabs, CR LF, no final newline, one gap named three million times, the least and greatest seeds, a closed input, and the program piped into itself.
- Color on a terminal, NO_COLOR, README.md's examples, and the ticket's 15 cases.

**For the owner to decide.** None of these breaks a written rule.
1. **Drawing a cut and then pouring it can lose points.** With `--seed 217`, type `draw k1 o5`, `pour l1`, `draw t9 x13` and `pour u9`. `cuts` offers `draw g1 g1: f2 for 20.` Draw it, and the computer draws c6, inside the shape. `pour f2` then leaks, for -18. The Shapes line does show the new size, and `check` says that it's at risk. Of 3,346 best cuts that I drew, the computer poured 2,492 first, and drew into 13. Should `cuts` warn that the computer moves next?
2. **`moves` doesn't name the computer's hidden gaps,** though the ticket says that a stroke's line names its gaps. With `--seed 1`, after `draw a5 e1 gap c3`, it lists `2. The computer draws d8 to d13.`, which looks solid and has a gap at d11. That keeps NOTES.md's rule 3, and I think that it's right, but the ticket doesn't settle it.

**Known gaps that the owner has already accepted,** tried again
- The computer can take a risk and state no chance, as if it were sure. With `--seed 1`, after `draw a5 e1 gap c3` and `draw e8 e13 gap e11`, it pours a8, leaks for -18, and states none. Such a leak came about once in 18 of my games, which often put a gap against its walls.
- A shape that it draws and then leaves is usually a trap: 330 of 377 first strokes that it didn't pour next had a gap.
- Anyone who knows the seed can quit a replay and read its gaps. A game starts in 0.5 ms, so a script could start all million in about ten minutes.
- Reply times tell a player nothing that they could notice: 1.8 ms for a stroke with a gap, and 1.7 ms for a solid one.

## 2027-01-07, at 466aaaf: one bug, in the computer's play
The review above checked the rules, so this one looked mostly at how the computer plays.

**Bug: the computer can throw away a game that it has won, when my pass would be forced.** With `--seed 327`, type:

    draw w9 w13
    draw w2 x3 gap x3
    draw j2 m5 gap k3
    pour h2
    draw u1 r4 gap r4
    draw b1 d3 gap b1
    draw v10 u11
    draw j11 l13 gap j11
    pour c8
    draw z12 y13
    draw r9 v13
    pour v11

- **The right answer** is `The computer passes.` It leads 23 to 20, and it can see that I have no strokes left and nothing to pour. So I'd pass automatically, and it would win, wherever the gaps are.
- **What it did:** it drew w7 to z10, which gave me three shapes. After `pour r7` and `pour x7`, I won 43 to 32.
- **Why I count it:** NOTES.md's rule 9 isn't broken, since that only covers a pass that I've already made. But the same harm was mended as a bug in 4c94b50, and src/dialogue.stet says "It never throws away a game that it could have won by passing." If the owner wants it to play on here, NOTES.md should say so.
- **How often:** it played on from such a position in 243 of my 4,200 games, and lost 6 of those.

**For the owner to decide**
1. **Should the computer grow warier of a player who always bluffs?** README.md says that it "learns whether you bluff". It comes to trust an honest player, but catching a bluff leaves it no warier than it began. With `--seed 85`, type `draw b1 f5 gap c2`, `draw m1 m6 gap m6`, `draw v1 v6 gap v5`, `draw m8 m13 gap m8` and `draw v8 v13 gap v10`. It pours into all five traps, giving them 44%, 48%, 47%, 45% and 46%, and falls to -87. Over 200 games of that habit, it poured into 47% of the traps before it had found a gap, and 51% once it had found three or more.

**What else I tried, on the built program, and found nothing wrong**
- 4,200 whole games by seven scripted players, which bluff always, never or at random, or hide gaps in double walls. The computer beat each in most games, and the best of them won 77 of 200. In 1,746 games, no blank pixel was left at the end.
- Its 23,989 pours in those games, against a separately written model. It stated a chance just when NOTES.md says, and never poured a shape that its own gaps alone would leak. It never passed up a sure shape by passing, except to win, and never conceded while it could still draw.
- 1,000 games with `check` and `cuts`, against a build from before `moves` (577813d). Only the new line of help differed. The cases in turns.jsonl and ticket.jsonl pass. Those in examples.jsonl are older, and differ only in the two lines that now name `moves`.
- On a terminal: Ctrl-D, also in mid-line, an interrupt, stopping and resuming, pasted lines, and input that doesn't block.
- Malformed options, a folder as input, a full disk as output, a byte-order mark, near-miss commands, and a line of 300 MB.
