# Two labs that only talk through cy and di. Most people vote minus, but the total is +1.
vote ann 9
vote bo 4
vote cy -1
vote di -3
vote ed -3
vote flo -5

link ann bo
link bo cy
link cy ann
link cy di
link di ed
link ed flo
link flo di
