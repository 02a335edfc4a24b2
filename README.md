# One Missing Pixel

An enclosure game for the terminal, against the computer. Any outline may hide a secret gap, and pouring paint shows whose shapes really hold.

    stet build
    tmp/main             # a new canvas
    tmp/main --seed 1    # the same canvas each time, and the same replies to the same moves

## How to play
You move first. On each turn, type one of these:

| Line | What it does |
|-|-|
| `draw a5 e1` | Draws a stroke of up to 6 blank pixels, along a row, a column or a diagonal. Each side has 9. |
| `draw a5 e1 gap c3` | Draws the same stroke with c3 left out, though it looks solid to the other side. Each side has 5 gaps, and may put several in one stroke. |
| `pour a1` | Pours into the *shape* at a1. A shape is a region of up to 20 pixels that looks closed, whoever drew it. |
| `pass` | Two passes in a row end the game, and the higher score wins. |
| `moves` | Lists the game so far, and uses no turn. |
| `look`, `help`, `quit` | Show the canvas, show the rules, or resign. |

Paint flows up, down, left and right, through blank pixels and gaps. If it stays in its shape, you win a point for each of the shape's pixels. If it leaks into a neighbor you lose as many, and everything that it spills on is out of play.

With `--seed 1`, `draw a5 e1 gap c3` sets a trap in the top left corner, and the computer answers with a shape of its own:

        a b c d e f g h i j
     1 ::::::::XX . . . .##
     2 ::::::XX . . . . .##
     3 ::::>< . . . . . .##
     4 ::XX . . . . . . .##
     5 XX . . . . . . . .##
     6  . . . . . . . . .##
     7 ####################
     8 ::::::OO . . . . .##
     9 ::::::OO . . . . .##
    10 ::::::OO . . . . .##
    11 ::::::OO . . . . .##
    12 ::::::OO . . . . .##
    13 ::::::OO . . . . .##

Do you `pour a8` for 18? If you don't and it's solid, the computer will. And each turn that you leave a1 alone, it grows surer that you know something. It samples 400 ways that your gaps could lie, favors those that explain what you haven't poured, and pours into each to judge its chances.

It also learns two things as a game goes on. It learns to trust you: if paint shows enough of your strokes to be solid, it expects fewer bluffs. Catching you bluffing can undo that trust, but makes it no warier than it began. And it learns how often you pour straight after its strokes: the more you do, the more it bluffs.

The final picture shows every fill and every gap, found or not. On a terminal it's in color, unless NO_COLOR is set.

## Planning a move
These three use no turn, and go only by what you can see.

| Line | What it does |
|-|-|
| `check`, `check b2` | Gives the verdict of every shape, or of the one that holds b2. |
| `try a5 e1 gap c3` | Takes the same words as `draw`, and shows the picture as it would be. Then it gives every shape's verdict, and names each region beside the stroke that's too large to pour. |
| `cuts`, `cuts b2` | Suggests solid strokes that would make a new safe shape: the best for each region, or the best five for b2's. Larger shapes come first, and then shorter strokes. |

A verdict allows for every way that the computer's undiscovered gaps could lie. It has at most five, less those found, and its ink that shares an edge with paint is solid.
- **Safe:** the shape holds however they lie. Seeping into a gap without leaking is holding.
- **Leaks:** it leaks even if there are none. The verdict lists each gap of yours that the paint would reach.
- **At risk:** it depends. The verdict gives the fewest gaps that would make it leak, and every pixel that could be one of those.

In the position above:

    Your move:
    check
    a1 for 10: leaks through c3.
    a8 for 18: at risk from 1 gap, among d8, d9, d10, d11, d12, d13.
    Your move:
    cuts a8
    draw e8 e13: a8 for 18.
    draw c8 c13: a8 for 12.
    draw b8 b13: a8 for 6.
    draw c8 a10: a8 for 3.
    draw a11 c13: a12 for 3.
    The computer moves next, and may pour your shape first or draw in it.
    Your move:
    try e8 e13
    If you draw e8 to e13:
    (the picture)
    a1 for 10: leaks through c3.
    a8 for 18: safe.
    f8 for 24: too large.

The computer moves after you draw. It may pour a safe shape before you can, or draw in it so that it's no longer safe. So `check` again before you pour.

## The moves so far
`moves` lists both sides' moves, oldest first, in the words that the game used for them. A stroke's line also names the gaps that you can see: all of yours, and those of the computer's that paint has found. With `--seed 13`, after `draw k1 k5 gap k1` and `pour l1`:

    Your move:
    moves
    1. You draw k1 to k5, with a gap at k1.
    2. The computer draws m1 to m5, with a gap at m1.
    3. You pour at l1. It LEAKS through k1, m1, over 30 more pixels: -5.
    4. The computer draws c9 to g13.

Before that pour, line 2 named no gap. So a stroke of the computer's that's listed without one may still have one.

## What's proved
The proofs cover what the game decides. Reading what you type, and putting a decision into words and pictures, are only tested, except where a line below says otherwise. Nor do the proofs show that the program never crashes or hangs.

**Moves**
- Until the game is over, a move is accepted exactly when the rules allow it. A stroke needs up to 6 dry blank pixels, with its gaps among them, and its side must have that stroke and those gaps left. A pour needs a dry region of up to 20 pixels.
- A refused move or a mistyped line changes nothing.
- A stroke runs straight from one end to the other, and has just the gaps that were asked for. Nothing else puts ink or a gap anywhere, and no gap moves or closes.
- A pour paints exactly the pixels that open edges connect to it. Paint is never painted or drawn over.
- A pour holds exactly when it reaches no blank pixel outside its shape. It then wins the shape's size, and otherwise loses it. Nothing else changes the score.
- The shapes on offer are exactly the regions that can be poured, and you pass automatically just when you have no stroke left and no pour.
- The sides take turns until one resigns or both pass. Resigning loses, and otherwise the higher score wins.

**Planning**
- If you pour at once, anywhere in the shape, one that's judged safe wins its size, and one that's judged to leak loses it. That `check` and `try` judge the right shapes, on the right canvas, is only tested.
- Drawing a cut makes just the promised shape, and it would hold. That lasts only until the computer's reply. Whether the stroke fits is checked on every call, so `cuts` would crash rather than suggest one that doesn't.
- `check`, `try` and `cuts` change neither the game nor the computer's replies, and tell you nothing of its undiscovered gaps.

**The list of moves**
- Once a move has been made, `moves` gives one numbered line for each, in order, and no others. A pour's line ends in the points that it won or lost. The rest of each line, including whose move it was, is only tested.
- It leaves the game exactly as it was, and tells you nothing of the computer's undiscovered gaps.

**Secrets**
- Changing your undiscovered gaps changes neither the computer's move nor the chance that it states.
- A gap of the computer's that paint hasn't reached makes no difference to the picture, the shapes on offer, or the reply to anything that you type.
- Nor does it change how a move of the computer's is worded, or the chance that's stated with it.
- Before the end, a game prints only those things, the help and the prompt.

The computer's choice of move can still give its gaps away: a shape that it draws and then leaves is usually a trap. So can the seed: anyone who knows or finds it can replay the game, quit, and read them. The proofs also say nothing of how long a reply takes.

**The computer**
- It never tries a move that the rules refuse.
- If you pass while it's ahead, it passes too, and wins.
- If you have no strokes left, and on its turn it leads by more than all the shapes on offer added together, it passes. It then wins, whatever you type and wherever the gaps are, and you can't put off the end for ever by making moves.

**The ending**
- Unless reading or printing fails, a game ends by printing the real canvas. Without color, that picture is proved to show every fill and every gap in its place. In color, as on a terminal, it's only tested.
- Below it there's a line for each pour, in order, and each gap is in its owner's list, as found or hidden.

## What's only tested
- The ending in color, the wording of its lines, the score and winner that it prints, that it says when you resigned, and that its lists name no gap that isn't there. Its whole text, apart from the picture's labels and key, is compared with a plain model's over random games, as are the scores and which moves are accepted.
- Reading commands, the names of pixels, the panels, and how the position, the shapes and each move are put into words and pictures during a game.
- The rest of planning: which shapes are judged and on what canvas, that every safe or leaking shape is called so, the gaps and pixels that a verdict lists, that no cut is missed, their order, the warning that follows them, what `try` shows, and putting it all into words. The replies are compared with a plain model's, which pours into one set of gaps after another, over random games in one small panel.
- The rest of `moves`: which gaps a stroke's line names, and that each line has the words that were used at the time. The list is compared with a plain model's over random games, and with what was said in whole games against the computer, where its points are also added up.
- How the computer plays: its estimates and how they're worded, that avoiding a shape raises its suspicion, that it comes to trust you but grows no warier, that it takes a shape that it's sure of unless the game is already won, and that it beats players with fixed habits.

## The code
| In src/ | What it has |
|-|-|
| grid, flood, stroke | Pixels, where paint goes, and straight lines |
| canvas, history, game, limits, refusal | The rules, and each side's view |
| suspicion, sketch, computer | The computer's guesses, its strokes and its turn |
| verdict, cuts, advice | Whether a shape is safe, the strokes that would make one, and the replies to `check`, `try` and `cuts` |
| command, dialogue, picture, report, main | Reading, each turn's text, and printing |
| proofs/ | That no turn gives away the computer's gaps, that verdicts and cuts are borne out, and that a lead out of your reach wins |
