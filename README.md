# One Missing Pixel

An enclosure game for the terminal, against the computer. Any outline may hide a secret gap, and pouring paint shows whose shapes really hold.

    stet build
    tmp/main             # a new canvas
    tmp/main --seed 1    # the same canvas each time, and the same replies to the same moves

## How to play
You move first. On each turn, type one of these:

| Line | What it does |
|-|-|
| `draw a5 e1` | Draws a stroke of up to 6 blank pixels, along a row, a column or a diagonal. Each side has 9. |
| `draw a5 e1 gap c3` | Draws the same stroke with c3 left out, though it looks solid to the other side. Each side has 5 gaps, and may put several in one stroke. |
| `pour a1` | Pours into the *shape* at a1. A shape is a region of up to 20 pixels that looks closed, whoever drew it. |
| `pass` | Two passes in a row end the game, and the higher score wins. |
| `look`, `help`, `quit` | Show the canvas, show the rules, or resign. |

Paint flows up, down, left and right, through blank pixels and gaps. If it stays in its shape, you win a point for each of the shape's pixels. If it leaks into a neighbor you lose as many, and everything that it spills on is out of play.

With `--seed 1`, `draw a5 e1 gap c3` sets a trap in the top left corner, and the computer answers with a shape of its own:

        a b c d e f g h i j
     1 ::::::::XX . . . .##
     2 ::::::XX . . . . .##
     3 ::::>< . . . . . .##
     4 ::XX . . . . . . .##
     5 XX . . . . . . . .##
     6  . . . . . . . . .##
     7 ####################
     8 ::::::OO . . . . .##
     9 ::::::OO . . . . .##
    10 ::::::OO . . . . .##
    11 ::::::OO . . . . .##
    12 ::::::OO . . . . .##
    13 ::::::OO . . . . .##

Do you `pour a8` for 18? If you don't and it's solid, the computer will. And each turn that you leave a1 alone, it grows surer that you know something. It samples 400 ways that your gaps could lie, favors those that explain what you haven't poured, and pours into each to judge its chances. It also learns whether you bluff, and whether you call.

The final picture shows every fill and every gap, found or not. On a terminal it's in color, unless NO_COLOR is set.

## What's proved
- A pour paints exactly the pixels that open edges connect to it.
- A stroke has just the gaps that were asked for. From then on, no gap moves, closes or appears in it.
- Changing your undiscovered gaps changes neither the computer's move nor its estimate of a pour. Each side's view of the canvas shows the other's undiscovered gaps as ink, and the real canvas is given out only when the game is over.
- A pour holds exactly when it reaches no blank pixel outside its shape. It then wins the shape's size, and otherwise loses it. Nothing else changes the score.
- Paint is never painted or drawn over.
- A refused move changes nothing.

## What's only tested
- The limits on strokes and gaps, the list of shapes, and the final picture's every pixel, which are compared with a plain model over random games.
- Reading commands, which pixels lie between a stroke's ends, the panels, the end of the game, and all that's printed, including that the screen keeps the computer's gaps secret.
- How the computer plays: that avoiding a shape raises its suspicion, and that it beats players with fixed habits. The referee checks its moves as it does yours, and a refused one would stop the program.

## The code
| In src/ | What it has |
|-|-|
| grid, flood, stroke | Pixels, where paint goes, and straight lines |
| canvas, history, game, limits, refusal | The rules, and each side's view |
| suspicion, sketch, computer | The computer's guesses, its strokes and its turn |
| command, dialogue, picture, report, main | Reading and printing |
