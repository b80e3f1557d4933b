No night has passed yet.

No night has passed yet.

    A  B  C  D  E  F  G  H  I  J  K  L  M  N  O  P  Q  R  S  T  U  V  W  X
 1 ^^^^^^      nnn                                                          1
 2 ^^^^^^Ald---------------Bisnnnnnn      nnnnnn                  Dun       2
 3 ^^^    |  \           /  | nnn            Cutnnn             /  | nnn    3
 4 ^^^    |     \ nnn /     |              /     \           /     | nnnnnn 4
 5 ^^^    | ^^^^^^Elknnn    |    nnnnnn /       ####\#    /        |        5
 6 ^^^    |     /  | nnn    |       [A]------#-##-##-#Garnnnnnn    |        6
 7 ^^^^^^ |  /     |        |     /     \    #######/##n#         Harnnn    7
 8 ^^^^^^Ion^^^    |    nnn |  /           \ :::#/####      ::::/::::nnn    8
 9 ^^^    | ^^^^^^ |    nnnJas---------------Kio:-:------:-:Lam:::::::::    9
10 ^^^    | ^^^^^^ |     /     \           / nnnnnn      :/::n::\:::::::    10
11 ^^^    |    ^^^ |  /           \ nnn /              /    :::::::\:nnnnnn 11
12 ^^^    |    ^^^Mes            nnn[B]------------Oti               Paw    12
13 ^^^    |     /     \           /    ::::::::: / nnn \           /        13
14 ^^^^^^ |  /           \ nnn /       :n::n::/:          \     /           14
15 ^^^^^^Quinnnnnn         Rus------------Sab               Tipnnnnnn       15
16 ^^^^^^^^^   nnn      nnnnnn                              nnnnnn          16
    A  B  C  D  E  F  G  H  I  J  K  L  M  N  O  P  Q  R  S  T  U  V  W  X
   ### a storm at its height, ::: cloud at 01:00

(3) Hattie strong storm at Q6, 22:30-03:30, drifting SE at 30 km/h

    A  B  C  D  E  F  G  H  I  J  K  L  M  N  O  P  Q  R  S  T  U  V  W  X
 1 ^^^^^^      nnn                                                          1
 2 ^^^^^^Ald---------------Bisnnnnnn      nnnnnn                  Dun       2
 3 ^^^    |  \           /  | nnn            Cutnnn             /  | nnn    3
 4 ^^^    |     \ nnn /     |              /     \           /     | nnnnnn 4
 5 ^^^    | ^^^^^^Elknnn    |    nnnnnn:/::::       \     /        |        5
 6 ^^^    |     /  | nnn    |       [A]:-::-:---------Garnnnnnn    |        6
 7 ^^^^^^ |  /     |        |     / ::::\::::       / nnn      :::Harnnn    7
 8 ^^^^^^Ion^^^    |    nnn |  /           \     /       #######/#::::n:    8
 9 ^^^    | ^^^^^^ |    nnnJas---------------Kio---------#-#Lam###::::::    9
10 ^^^    | ^^^^^^ |     /     \           / nnnnnn      #/##n#:\:::::::    10
11 ^^^    |    :^::|::/:          \ nnn /              /       ::::\:nnnnnn 11
12 ^^^    |    :^:Mes:::         nnn[B]------------Oti               Paw    12
13 ^^^    |    :/:::::\:          /    ::::::    / nnn \           /        13
14 ^^^^^^ |  /           \ nnn /       :n::n: /           \     /           14
15 ^^^^^^Quinnnnnn         Rus---------:-:Sab               Tipnnnnnn       15
16 ^^^^^^^^^   nnn      nnnnnn                              nnnnnn          16
    A  B  C  D  E  F  G  H  I  J  K  L  M  N  O  P  Q  R  S  T  U  V  W  X
   ### a storm at its height, ::: cloud at 01:00

(2) Model  weak storm at T9 (Lamar), 22:00-03:00, drifting SE at 30 km/h

Weather  A square is 40 km. The night's weather is fixed before you give any
         orders, and the forecasts are guesses at it. A storm is at its square
         halfway through its hours.
Frame    The wide lens sees 60 degrees across and nothing nearer than 110 km.
         The long lens sees 30 degrees across and nothing nearer than 190 km,
         but it reaches 50% farther. A camera stays on its square all night.
Range    The wide lens records a wisp to 240 km, a column to 320 km, a carrot to
         400 km, a jellyfish to 520 km. A full moon takes 15% off that, or 45%
         if you look within a compass point of it.
Cloud    Any cloud on the nearest quarter of the way to a flash hides it, and
         that includes a storm's own. A storm's hours are when it makes sprites.
         Its cloud is there all night.
Hills    Only the square next to the town counts, in the direction of the flash.
         Hills hide what's beyond 260 km, and peaks what's beyond 160 km.
Fuel     The vans leave at 17:00, do 90 km/h, and burn 1 L every 10 km. It's
         dark 21:00-05:00.
Sleep    An hour of driving or watching spends an hour of sleep. A crew gets 6
         hours back each day, and can store 12.
Pairs    Both crews have to record the same flash, from at least 20 degrees
         apart. Points: wisp 1, column 1, carrot 2, jellyfish 4. They double
         from 60 degrees.
Grants   The four weeks need 15, 25, 35, 45 points, each counted afresh. A grant
         is 150 L, and 1 L for each of the week's points. A second missed grant
         ends the expedition.

== The end of the summer ======================================================
In 0 nights and 0 km: 0 flashes, 0 pictures, 0 pairs: 0 points.
You come home with some nice pictures of stars.
To chase the same storms again, start with --seed 1.

