# One Missing Pixel

This is an enclosure game that you play against the computer, by typing lines in a terminal. Both sides draw short strokes on one canvas to fence off shapes, and pour paint into those shapes to score. Any stroke may hide a secret gap, so pouring shows whose shapes really hold.

You need the Stet toolchain to build it. Run these commands in this folder:

    stet build
    tmp/main

Each game has a new canvas, with its own panels. If you give a seed, as in `tmp/main --seed 1`, you get the same canvas each time, and the same replies to the same moves.

## How to play
The canvas is 26 pixels wide and 13 high, and a frame with no gaps divides it into six panels. A pixel is named by its column and its row, from a1 to z13. You move first. On each turn, type one of these lines:

| Line | What it does |
|-|-|
| `draw a5 e1` | Draws a stroke of up to 6 blank pixels, along a row, a column or a diagonal. Each side has 9 strokes. |
| `draw a5 e1 gap c3` | Draws the same stroke with c3 left out, though it looks solid to the other side. Each side has 5 gaps, and may put several in one stroke. |
| `pour a1` | Pours into the *shape* at a1. A shape is a region of up to 20 pixels that looks closed, whoever drew it. |
| `pass` | Gives up your turn. Two passes in a row end the game, and the higher score wins. |
| `quit` | Resigns, which loses whatever the score. |

Paint flows up, down, left and right, through blank pixels and gaps. If it stays in its shape, you win a point for each of the shape's pixels. If it leaks into a neighbor you lose as many, and everything that it spills on is out of play.

`look` shows the canvas again, and `help` shows the rules. Neither uses a turn.

### The picture
Each pixel is two characters wide. On a terminal the picture is in color, unless NO_COLOR is set.

| Symbol | What it shows |
|-|-|
| `.` | The pixel is blank, and its region is too large to pour. In the final picture it's any blank pixel. |
| `::` | The pixel is blank, and is in a shape that either side may pour. |
| `##` | This is the frame. |
| `XX`, `OO` | This is your ink, or the computer's. Its hidden gaps look like its ink. |
| `><`, `()` | This is a gap of yours, or one of the computer's that has come to light. |
| `//`, `==` | This is paint that held, from your pour or the computer's. |
| `~` | This is paint that leaked. |

### An example
The examples on this page are one game. Start it with `tmp/main --seed 1`, which prints the rules and the empty canvas, and type each line that follows "Your move:". Here you set a trap in the top left corner, and the computer answers with a shape of its own:

    Your move:
    draw a5 e1 gap c3
    You draw a5 to e1.
    The computer draws d8 to d13.

        a b c d e f g h i j k l m n o p q r s t u v w x y z
     1 ::::::::XX . . . .## . . . . . . . .## . . . . . . .  1   XX your ink
     2 ::::::XX . . . . .## . . . . . . . .## . . . . . . .  2   >< your gap
     3 ::::>< . . . . . .## . . . . . . . .## . . . . . . .  3   // your fill
     4 ::XX . . . . . . .## . . . . . . . .## . . . . . . .  4   OO its ink
     5 XX . . . . . . . .## . . . . . . . .## . . . . . . .  5   () its gap
     6  . . . . . . . . .## . . . . . . . .## . . . . . . .  6   == its fill
     7 ###################################### . . . . . . .  7    ~ a spill
     8 ::::::OO . . . . .## . . . . . . . .################  8   ## solid frame
     9 ::::::OO . . . . .## . . . . . . . .## . . . . . . .  9   :: a shape to pour
    10 ::::::OO . . . . .## . . . . . . . .## . . . . . . . 10
    11 ::::::OO . . . . .## . . . . . . . .## . . . . . . . 11
    12 ::::::OO . . . . .## . . . . . . . .## . . . . . . . 12
    13 ::::::OO . . . . .## . . . . . . . .## . . . . . . . 13
        a b c d e f g h i j k l m n o p q r s t u v w x y z
    Score: you 0, computer 0. You have 8 strokes and 4 gaps. It has 8 strokes.
    Shapes: a1 for 10, a8 for 18.

Should you pour a8, for 18 points? If it's solid and you leave it, the computer will probably take it.

### Planning a move
These three commands use no turn, and go only by what you can see.

| Line | What it does |
|-|-|
| `check`, `check b2` | Gives the verdict of every shape, or of the one that holds b2. |
| `try a5 e1 gap c3` | Takes the same words as `draw`, and shows the picture as it would be. Then it gives every shape's verdict, and names each region beside the stroke that's too large to pour. |
| `cuts`, `cuts b2` | Suggests solid strokes that would make a new safe shape: the best for each region, or the best five for b2's. Larger shapes come first, and then shorter strokes. |

A verdict allows for every way that the computer's undiscovered gaps could lie. It has at most five, less those found, and its ink that shares an edge with paint is solid.
- A shape is **safe** if it holds however they lie. Seeping into a gap without leaking is holding.
- It **leaks** if it would leak even with none. The verdict lists each gap of yours that the paint would reach.
- Otherwise it's **at risk**. The verdict gives the fewest gaps that would make it leak, and every pixel that could be one of those.

The game goes on like this:

    Your move:
    check
    a1 for 10: leaks through c3.
    a8 for 18: at risk from 1 gap, among d8, d9, d10, d11, d12, d13.
    Your move:
    cuts a8
    draw e8 e13: a8 for 18.
    draw c8 c13: a8 for 12.
    draw b8 b13: a8 for 6.
    draw c8 a10: a8 for 3.
    draw a11 c13: a12 for 3.
    The computer moves next, and may pour your shape first or draw in it.
    Your move:
    try e8 e13
    If you draw e8 to e13:
        a b c d e f g h i j k l m n o p q r s t u v w x y z
     1 ::::::::XX . . . .## . . . . . . . .## . . . . . . .  1   XX your ink
     2 ::::::XX . . . . .## . . . . . . . .## . . . . . . .  2   >< your gap
     3 ::::>< . . . . . .## . . . . . . . .## . . . . . . .  3   // your fill
     4 ::XX . . . . . . .## . . . . . . . .## . . . . . . .  4   OO its ink
     5 XX . . . . . . . .## . . . . . . . .## . . . . . . .  5   () its gap
     6  . . . . . . . . .## . . . . . . . .## . . . . . . .  6   == its fill
     7 ###################################### . . . . . . .  7    ~ a spill
     8 ::::::OOXX . . . .## . . . . . . . .################  8   ## solid frame
     9 ::::::OOXX . . . .## . . . . . . . .## . . . . . . .  9   :: a shape to pour
    10 ::::::OOXX . . . .## . . . . . . . .## . . . . . . . 10
    11 ::::::OOXX . . . .## . . . . . . . .## . . . . . . . 11
    12 ::::::OOXX . . . .## . . . . . . . .## . . . . . . . 12
    13 ::::::OOXX . . . .## . . . . . . . .## . . . . . . . 13
        a b c d e f g h i j k l m n o p q r s t u v w x y z
    a1 for 10: leaks through c3.
    a8 for 18: safe.
    f8 for 24: too large.

Every list of cuts ends with that warning. A shape that the computer has drawn in may no longer be safe, so `check` again before you pour.

### The moves so far, and the end
Suppose that you take the risk:

    Your move:
    pour a8
    You pour at a8. It LEAKS through d11, over 30 more pixels: -18.
    The computer draws t9 to x13.

        a b c d e f g h i j k l m n o p q r s t u v w x y z
     1 ::::::::XX . . . .## . . . . . . . .## . . . . . . .  1   XX your ink
     2 ::::::XX . . . . .## . . . . . . . .## . . . . . . .  2   >< your gap
     3 ::::>< . . . . . .## . . . . . . . .## . . . . . . .  3   // your fill
     4 ::XX . . . . . . .## . . . . . . . .## . . . . . . .  4   OO its ink
     5 XX . . . . . . . .## . . . . . . . .## . . . . . . .  5   () its gap
     6  . . . . . . . . .## . . . . . . . .## . . . . . . .  6   == its fill
     7 ###################################### . . . . . . .  7    ~ a spill
     8  ~ ~ ~OO ~ ~ ~ ~ ~## . . . . . . . .################  8   ## solid frame
     9  ~ ~ ~OO ~ ~ ~ ~ ~## . . . . . . . .##OO::::::::::::  9   :: a shape to pour
    10  ~ ~ ~OO ~ ~ ~ ~ ~## . . . . . . . .##::OO:::::::::: 10
    11  ~ ~ ~() ~ ~ ~ ~ ~## . . . . . . . .##::::OO:::::::: 11
    12  ~ ~ ~OO ~ ~ ~ ~ ~## . . . . . . . .##::::::OO:::::: 12
    13  ~ ~ ~OO ~ ~ ~ ~ ~## . . . . . . . .##::::::::OO:::: 13
        a b c d e f g h i j k l m n o p q r s t u v w x y z
    Score: you -18, computer 0. You have 8 strokes and 4 gaps. It has 7 strokes.
    Shapes: a1 for 10, u9 for 20, t10 for 10.

`moves` lists both sides' moves, oldest first, in the words that the game used for them, and uses no turn. A stroke's line also names the gaps that you can see: all of yours, and those of the computer's that paint has found. So a stroke of the computer's that's listed without a gap may still have one.

However a game ends, its final picture shows every fill and every gap, found or not:

    Your move:
    moves
    1. You draw a5 to e1, with a gap at c3.
    2. The computer draws d8 to d13, with a gap at d11.
    3. You pour at a8. It LEAKS through d11, over 30 more pixels: -18.
    4. The computer draws t9 to x13.
    Your move:
    quit
    You resign.

    THE FINAL PICTURE
        a b c d e f g h i j k l m n o p q r s t u v w x y z
     1  . . . .XX . . . .## . . . . . . . .## . . . . . . .  1   XX your ink
     2  . . .XX . . . . .## . . . . . . . .## . . . . . . .  2   >< your gap
     3  . .>< . . . . . .## . . . . . . . .## . . . . . . .  3   // your fill
     4  .XX . . . . . . .## . . . . . . . .## . . . . . . .  4   OO its ink
     5 XX . . . . . . . .## . . . . . . . .## . . . . . . .  5   () its gap
     6  . . . . . . . . .## . . . . . . . .## . . . . . . .  6   == its fill
     7 ###################################### . . . . . . .  7    ~ a spill
     8  ~ ~ ~OO ~ ~ ~ ~ ~## . . . . . . . .################  8   ## solid frame
     9  ~ ~ ~OO ~ ~ ~ ~ ~## . . . . . . . .##OO . . . . . .  9
    10  ~ ~ ~OO ~ ~ ~ ~ ~## . . . . . . . .## .OO . . . . . 10
    11  ~ ~ ~() ~ ~ ~ ~ ~## . . . . . . . .## . .OO . . . . 11
    12  ~ ~ ~OO ~ ~ ~ ~ ~## . . . . . . . .## . . .OO . . . 12
    13  ~ ~ ~OO ~ ~ ~ ~ ~## . . . . . . . .## . . . .OO . . 13
        a b c d e f g h i j k l m n o p q r s t u v w x y z
    You pour at a8. It LEAKS through d11, over 30 more pixels: -18.
    Your gaps: c3 (hidden).
    Its gaps: d11 (found).
    Final score: you -18, computer 0. You resigned, so the computer wins.
    To play this canvas again, use --seed 1.

### How the computer plays
Each turn that you leave a shape of yours alone, the computer grows surer that you know something. It samples 400 ways that your gaps could lie, favors those that explain what you haven't poured, and pours into each to judge its chances.

It also learns two things as a game goes on. It learns to trust you: if paint shows enough of your strokes to be solid, it expects fewer bluffs. Catching you bluffing can undo that trust, but makes it no warier than it began. And it learns how often you pour straight after its strokes: the more you do, the more it bluffs.

It leaves a solid shape of its own for a turn only one time in five, so a shape that it draws and then leaves is usually a trap.

## What's proved
The proofs cover what the game decides, and the next section has what they leave to tests.

**Moves**
- Until the game is over, a move is accepted exactly when the rules allow it. A stroke needs up to 6 dry blank pixels, with its gaps among them, and its side must have that stroke and those gaps left. A pour needs a dry region of up to 20 pixels.
- A refused move or a mistyped line changes nothing.
- A stroke runs straight from one end to the other, and has just the gaps that were asked for. Nothing else puts ink or a gap anywhere, and no gap moves or closes.
- A pour paints exactly the pixels that open edges connect to it. Paint is never painted or drawn over.
- A pour holds exactly when it reaches no blank pixel outside its shape. It then wins the shape's size, and otherwise loses it. Nothing else changes the score.
- The shapes on offer are exactly the regions that can be poured, and you pass automatically just when you have no stroke left and no pour.
- The sides take turns until one resigns or both pass. Resigning loses, and otherwise the higher score wins.

**Planning, and the list of moves**
- If you pour at once, anywhere in the shape, one that's judged safe wins its size, and one that's judged to leak loses it.
- Drawing a cut makes just the promised shape, and until the computer replies, that shape would hold.
- Once a move has been made, `moves` gives one numbered line for each, in order, and no others. A pour's line ends in the points that it won or lost.
- `check`, `try`, `cuts` and `moves` change neither the game nor the computer's replies.

**Secrets**
- Changing your undiscovered gaps changes neither the computer's move nor the chance that it states.
- A gap of the computer's that paint hasn't reached makes no difference to the picture, the shapes on offer, or the reply to anything that you type, including those four commands.
- Nor does it change how a move of the computer's is worded, or the chance that's stated with it.
- Before the end, a game prints only those things, the help and the prompt.

**The computer**
- It never tries a move that the rules refuse.
- If you pass while it's ahead, it passes too, and wins.
- If you have no strokes left, and on its turn it leads by more than all the shapes on offer added together, it passes. It then wins, whatever you type and wherever the gaps are, and you can't put off the end for ever by making moves.

**The ending**
- Unless reading or printing fails, a game ends by printing the real canvas. Without color, that picture shows every fill and every gap in its place.
- Below it there's a line for each pour, in order, and each gap is in its owner's list, as found or hidden.

### Where the proofs stop
- They don't show that the program never crashes or hangs, or say how long a reply takes.
- Whether a cut's stroke fits is checked on every call, so `cuts` would crash rather than suggest one that doesn't.
- The computer's choice of move can still give its gaps away. So can the seed: anyone who knows or finds it can replay the game, quit, and read them.

## What's only tested
- **Words and pictures.** Tests cover reading what you type, the names of pixels, the panels, and how the position, the shapes and each move are shown during a game.
- **The rest of planning.** They cover which shapes `check` and `try` judge and on what canvas, that every safe or leaking shape is called so, the gaps and pixels that a verdict lists, and what `try` shows. They also cover that no cut is missed, the order of the cuts, their warning, and the wording of it all. The replies are compared with a plain model's, which pours into one set of gaps after another, over random games in one small panel.
- **The rest of `moves`.** They cover whose move each line names, which gaps it names, and that it has the words that were used at the time. The list is compared with a plain model's over random games, and with what was said in whole games against the computer, where its points are also added up.
- **The rest of the ending.** They cover the picture in color, the wording of the lines, the score and the winner that are printed, that it says when you resigned, and that its lists name no gap that isn't there. Its whole text, apart from the picture's labels and key, is compared with a plain model's over random games, as are the scores and which moves are accepted.
- **The rest of the computer's play.** In chosen positions, tests cover its estimates and their wording, that avoiding a shape raises its suspicion, and that it comes to trust you but grows no warier. In one such position it usually pours its own solid shape, though not always, and never its own trap. In random endgames where you have no strokes left, and its lead equals the shapes on offer or is up to two points short of them, it doesn't pass while there's a shape that it's sure of. In whole games it beats players with fixed habits more often than not.

## The code
`stet prove --thorough` checks the proofs, and `stet test --thorough --scripts` runs the tests. NOTES.md has the rules that must always hold, and the finer ones that this page leaves out.

| In src/ | What it has |
|-|-|
| grid, flood, stroke | Pixels, where paint goes, and straight lines |
| canvas, move, history, limits, refusal | The rules |
| game | The referee, which alone holds both sides' gaps |
| view, doubt | What one side knows, and where the other's hidden gaps might be |
| suspicion, sketch, computer | The computer's guesses, its strokes and its turn |
| verdict, cuts, advice | Whether a shape is safe, the strokes that would make one, and the replies to `check`, `try` and `cuts` |
| command, dialogue, picture, report, main | Reading, each turn's text, and printing |
| proofs/ | Every lemma and every proof that spans several calls, in a file named for its module. A function's own claims stay at its top. |
| A module's own .tests | Its tests. advice.tests has the plain model of planning. |
| model.tests, matches.tests, endgame.tests | Random games against the plain model of the rules, whole games against the computer, and random endgames |
| helpers.tests, areas.tests, screens.tests | What tests share: named moves, random moves, and finding the picture in a reply |
| sessions/ | Games that are typed into the real main, by its harness.tests |

test/run.sh plays the built program through real pipes, with its largest inputs.
