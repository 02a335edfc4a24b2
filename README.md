# One Missing Pixel

An enclosure game for the terminal, against the computer. Any outline may hide a secret gap, and pouring paint shows whose shapes really hold.

    stet build
    tmp/main             # a new canvas
    tmp/main --seed 1    # the same canvas each time, and the same replies to the same moves

## How to play
You move first. On each turn, type one of these:

| Line | What it does |
|-|-|
| `draw a5 e1` | Draws a stroke of up to 6 blank pixels, along a row, a column or a diagonal. Each side has 9. |
| `draw a5 e1 gap c3` | Draws the same stroke with c3 left out, though it looks solid to the other side. Each side has 5 gaps, and may put several in one stroke. |
| `pour a1` | Pours into the *shape* at a1. A shape is a region of up to 20 pixels that looks closed, whoever drew it. |
| `pass` | Two passes in a row end the game, and the higher score wins. |
| `look`, `help`, `quit` | Show the canvas, show the rules, or resign. |

Paint flows up, down, left and right, through blank pixels and gaps. If it stays in its shape, you win a point for each of the shape's pixels. If it leaks into a neighbor you lose as many, and everything that it spills on is out of play.

With `--seed 1`, `draw a5 e1 gap c3` sets a trap in the top left corner, and the computer answers with a shape of its own:

        a b c d e f g h i j
     1 ::::::::XX . . . .##
     2 ::::::XX . . . . .##
     3 ::::>< . . . . . .##
     4 ::XX . . . . . . .##
     5 XX . . . . . . . .##
     6  . . . . . . . . .##
     7 ####################
     8 ::::::OO . . . . .##
     9 ::::::OO . . . . .##
    10 ::::::OO . . . . .##
    11 ::::::OO . . . . .##
    12 ::::::OO . . . . .##
    13 ::::::OO . . . . .##

Do you `pour a8` for 18? If you don't and it's solid, the computer will. And each turn that you leave a1 alone, it grows surer that you know something. It samples 400 ways that your gaps could lie, favors those that explain what you haven't poured, and pours into each to judge its chances. It also learns whether you bluff, and whether you call.

The final picture shows every fill and every gap, found or not. On a terminal it's in color, unless NO_COLOR is set.

## What's proved
**Moves**
- A move is accepted exactly when the rules allow it: the game isn't over, a stroke is on dry blank pixels and within its side's strokes and gaps, and a pour is in a dry region of up to 20 pixels. A refused move or a mistyped line changes nothing.
- A stroke runs straight from one end to the other, and has just the gaps that were asked for. Nothing else puts ink or a gap anywhere, and no gap moves or closes.
- A pour paints exactly the pixels that open edges connect to it. Paint is never painted or drawn over.
- A pour holds exactly when it reaches no blank pixel outside its shape. It then wins the shape's size, and otherwise loses it. Nothing else changes the score.
- The shapes on offer are exactly the regions that can be poured, and you pass automatically just when you have no stroke left and no pour.
- The sides take turns until one resigns or both pass. Resigning loses, and otherwise the higher score wins.

**Secrets**
- Changing your undiscovered gaps changes neither the computer's move nor the chance that it states. Its seed is the same on every turn, so that can't tell it either.
- Changing the computer's undiscovered gaps changes nothing in the position, the shapes, or the answer to any line that you type, refusals included, until paint finds the difference. If the computer makes the same move with the same outcome, it also tells it in the same words, with the same chance.
- Before the end, a game prints only those texts, the help and the prompt.

That's proved a turn at a time. It stops at the computer's choice of move, which does depend on its own gaps: a shape that it draws and then leaves is usually a trap. Nor does it cover how long a reply takes, or the seed: anyone who knows or finds that can replay the game, quit, and read the computer's gaps.

**The computer**
- The referee never refuses its move.
- If you pass while it's ahead, it passes too, and wins.

**The ending**
- Unless reading or printing fails, a game ends by printing the real canvas. Without color, each pixel of that picture has the right two characters in the right place, so it shows every fill and every gap.
- Below it there's a line for each pour, in order, and each gap is in its owner's list, as found or hidden.

The proofs are about calls that return. They don't show that the program never panics or hangs.

## What's only tested
- The ending in color, the wording of its lines, the score and winner that it prints, and that its lists name no gap that isn't there. Its whole text, apart from the picture's labels and key, is compared with a plain model's over random games, as are the scores and which moves are accepted.
- Reading commands, the names of pixels, the panels, and how the position, the shapes and each move are put into words and pictures during a game.
- How the computer plays: its estimates, that avoiding a shape raises its suspicion, that it takes a shape that it's sure of, and that it beats players with fixed habits.

No rule of the game rests on a check at run time, apart from the referee's own refusals.

## The code
| In src/ | What it has |
|-|-|
| grid, flood, stroke | Pixels, where paint goes, and straight lines |
| canvas, history, game, limits, refusal | The rules, and each side's view |
| suspicion, sketch, computer | The computer's guesses, its strokes and its turn |
| command, dialogue, picture, report, main | Reading, each turn's text, and printing |
| proofs/ | That no turn gives away the computer's gaps |
