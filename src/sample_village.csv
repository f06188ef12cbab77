2 Mill Lane, Mr Ashby
3 Mill Lane, Ms Barlow
4 Mill Lane, Mrs Carver
5 Mill Lane, Dr Dunmore
8 Mill Lane, Dr Ellery
9 Mill Lane, Mr Fairley
11 Mill Lane, Mrs Garrod
12 Mill Lane, Mrs Hale
15 Mill Lane, Mrs Iqbal
17 Mill Lane, Dr Jessop, Dog in the garden. Use the box on the gate.
17A Mill Lane, Mr and Mrs Kemble, Up the outside stairs
18 Mill Lane, Ms Lacey
21 Mill Lane, Mrs Mabey
22 Mill Lane, Mr Nowak, Stiff letterbox
25 Mill Lane, Mr and Mrs Okafor
28 Mill Lane, Mr and Mrs Pell
29 Mill Lane, Ms Quill
33 Mill Lane, Ms Rudd
34 Mill Lane, Mr Sayer
37 Mill Lane, Mrs Thorne
41 Mill Lane, Ms Upton
45 Mill Lane, Mr Vane, The Old Mill. Over the footbridge.
1 Church Row, Mrs Wick, The Vicarage
2 Church Row, Ms Yates
3 Church Row, Ms Archer
5 Church Row, Mr Bright
6 Church Row, Mr Chandra
9 Church Row, Ms Dray
10 Church Row, Ms Elwood
14 Church Row, Ms Finch
1 High Street, Mrs Gault
4 High Street, Mr and Mrs Hobday
7 High Street, Ms Innes
8 High Street, Dr Jarvis
11 High Street, Mr and Mrs Keane
12A High Street, Mr Lowe
12B High Street, Mr Marsh, Above the bakery. Side door.
15 High Street, Mr Nash
19 High Street, Dr Orme
20 High Street, Ms Pryce
26 High Street, Mrs Reeve
27 High Street, Mr and Mrs Stroud
31 High Street, Ms Tapp
38 High Street, Mrs Usher
72 High Street, Ms Voss
75 High Street, Mr and Mrs Webb
78 High Street, Ms Young, Behind the yew hedge
81 High Street, Mr and Mrs Amory
1 The Green, Mr Blythe
2 The Green, Dr Cope
3 The Green, Dr Dove
5 The Green, Mr and Mrs Eames, Leave it in the porch
6 The Green, Ms Frost
7 The Green, Dr Grice
9 The Green, Dr Hurst
1 Tanyard Close, Mr Ives
3 Tanyard Close, Mr Joyce
4 Tanyard Close, Ms Knott
6 Tanyard Close, Ms Lamb
7 Tanyard Close, Mrs Mott
10 Tanyard Close, Mrs Noakes
