A SUMMER CHASING SPRITES

Sprites are brief red glows, far above a thunderstorm. From under the storm you
see only rain. You have two vans, two cameras and four weeks. Put Ada's crew and
Ben's about six squares from a storm, on different sides of it, and catch the
same flash with both. Those pairs earn the fuel to go on.

Type help for the commands, or rules for the fine print.

== Day 1 of 28, afternoon =====================================================
    A  B  C  D  E  F  G  H  I  J  K  L  M  N  O  P  Q  R  S  T  U  V  W  X
 1 ^^^^^^      nnn                                                          1
 2 ^^^^^^Ald---------------Bisnnnnnn      nnnnnn                  Dun       2
 3 ^^^    |  \           /  | nnn            Cutnnn             /  | nnn    3
 4 ^^^    |     \ nnn /     |              /     \           /     | nnnnnn 4
 5 ^^^    | ^^^^^^Elknnn    |    nnnnnn /           \     /        |        5
 6 ^^^    |     /  | nnn    |       [A]------------(3)(1)nnnnnn    |        6
 7 ^^^^^^ |  /     |        |     /     \           / nnn         Harnnn    7
 8 ^^^^^^Ion^^^    |    nnn |  /           \ ::::/:         ::::/::::nnn    8
 9 ^^^    | ^^^^^^ |    nnnJas---------------Kio:-:------:-:(2):::::::::    9
10 ^^^    | ^^^^^^ |     /     \           / nnnnnn      :/::n::\:::::::    10
11 ^^^    |    ^^^ |  /           \ nnn /              /    :::::::\:nnnnnn 11
12 ^^^    |    ^^^Mes            nnn[B]------------Oti               Paw    12
13 ^^^    |     / ::: \           /    ::::::    / nnn \           /        13
14 ^^^^^^ |  /           \ nnn /       :n::n: /           \     /           14
15 ^^^^^^Quinnnnnn         Rus---------:-:Sab               Tipnnnnnn       15
16 ^^^^^^^^^   nnn      nnnnnn                              nnnnnn          16
    A  B  C  D  E  F  G  H  I  J  K  L  M  N  O  P  Q  R  S  T  U  V  W  X
   [A] Ada, [B] Ben, (1) forecast storm, ::: likely cloud, nnn hills, ^^^ peaks

(1) Bureau severe storm at R6 (Garnet), 22:30-03:30, drifting SE at 30 km/h
(2) Model  weak storm at T9 (Lamar), 22:00-03:00, drifting SE at 30 km/h
(3) Hattie strong storm at Q6, 22:30-03:30, drifting SE at 30 km/h
Moon       65% lit, up 23:48-05:00, moving from E to S
Tomorrow   perhaps a strong storm in the middle of the map

Ada is in Fossil, with 12h00 of sleep to spend.
Ben is in Nolan, with 12h00 of sleep to spend.
Fuel: 220 L. Next grant: 0 of 15 points, with 7 nights to go.
Next: scout SQUARE, ada TOWN SQUARE, ben TOWN SQUARE, and then go. Or help.

Ada: drives 169 km to Kiowa, arriving at 18:53, and watches S7 through the wide
     lens, 21:00-05:00. Sleep tomorrow: 8h07.
Ben: stays in Nolan, and rests, with no square to watch. Sleep tomorrow: 12h00.
This burns 17 L of fuel, and leaves 203 L.

If a forecast is right, the carrot sprites you'd catch (and why not the rest):
              Ada                  Ben            Pairs
  Bureau  R6  5% (behind cloud)    none (asleep)  none
  Model   T9  75% (out of frame)   none (asleep)  none
  Hattie  Q6  none (out of frame)  none (asleep)  none

Saved on day 1 of 28. To go on, start with --save july.summer.

(a new sitting)
Welcome back.

== Day 1 of 28, afternoon =====================================================
    A  B  C  D  E  F  G  H  I  J  K  L  M  N  O  P  Q  R  S  T  U  V  W  X
 1 ^^^^^^      nnn                                                          1
 2 ^^^^^^Ald---------------Bisnnnnnn      nnnnnn                  Dun       2
 3 ^^^    |  \           /  | nnn            Cutnnn             /  | nnn    3
 4 ^^^    |     \ nnn /     |              /     \           /     | nnnnnn 4
 5 ^^^    | ^^^^^^Elknnn    |    nnnnnn /           \     /        |        5
 6 ^^^    |     /  | nnn    |       [A]------------(3)(1)nnnnnn    |        6
 7 ^^^^^^ |  /     |        |     /     \           / nnn         Harnnn    7
 8 ^^^^^^Ion^^^    |    nnn |  /           \ ::::/:         ::::/::::nnn    8
 9 ^^^    | ^^^^^^ |    nnnJas---------------Kio:-:------:-:(2):::::::::    9
10 ^^^    | ^^^^^^ |     /     \           / nnnnnn      :/::n::\:::::::    10
11 ^^^    |    ^^^ |  /           \ nnn /              /    :::::::\:nnnnnn 11
12 ^^^    |    ^^^Mes            nnn[B]------------Oti               Paw    12
13 ^^^    |     / ::: \           /    ::::::    / nnn \           /        13
14 ^^^^^^ |  /           \ nnn /       :n::n: /           \     /           14
15 ^^^^^^Quinnnnnn         Rus---------:-:Sab               Tipnnnnnn       15
16 ^^^^^^^^^   nnn      nnnnnn                              nnnnnn          16
    A  B  C  D  E  F  G  H  I  J  K  L  M  N  O  P  Q  R  S  T  U  V  W  X
   [A] Ada, [B] Ben, (1) forecast storm, ::: likely cloud, nnn hills, ^^^ peaks

(1) Bureau severe storm at R6 (Garnet), 22:30-03:30, drifting SE at 30 km/h
(2) Model  weak storm at T9 (Lamar), 22:00-03:00, drifting SE at 30 km/h
(3) Hattie strong storm at Q6, 22:30-03:30, drifting SE at 30 km/h
Moon       65% lit, up 23:48-05:00, moving from E to S
Tomorrow   perhaps a strong storm in the middle of the map

Ada is in Fossil, with 12h00 of sleep to spend.
Ben is in Nolan, with 12h00 of sleep to spend.
Fuel: 220 L. Next grant: 0 of 15 points, with 7 nights to go.
Next: scout SQUARE, ada TOWN SQUARE, ben TOWN SQUARE, and then go. Or help.

Ada: drives 169 km to Kiowa, arriving at 18:53, and watches S7 through the wide
     lens, 21:00-05:00. Sleep tomorrow: 8h07.
Ben: stays in Nolan, and rests, with no square to watch. Sleep tomorrow: 12h00.
This burns 17 L of fuel, and leaves 203 L.

If a forecast is right, the carrot sprites you'd catch (and why not the rest):
              Ada                  Ben            Pairs
  Bureau  R6  5% (behind cloud)    none (asleep)  none
  Model   T9  75% (out of frame)   none (asleep)  none
  Hattie  Q6  none (out of frame)  none (asleep)  none

Ada: drives 169 km to Kiowa, arriving at 18:53, and watches S7 through the wide
     lens, 21:00-05:00. Sleep tomorrow: 8h07.
Ben: drives 200 km to Otis, arriving at 19:14, and watches S7 through the wide
     lens, 22:00-04:00. Sleep tomorrow: 9h46.
This burns 37 L of fuel, and leaves 183 L.

If a forecast is right, the carrot sprites you'd catch (and why not the rest):
              Ada                  Ben                 Pairs
  Bureau  R6  5% (behind cloud)    all                 5% at 33 deg
  Model   T9  75% (out of frame)   70% (out of frame)  70% at 50 deg
  Hattie  Q6  none (out of frame)  60% (out of frame)  none

== Night 1, the morning log ===================================================
There was a strong storm at R8, 23:00-04:00, drifting SE at 30 km/h.

  Time   Sprite     Over  Ada in Kiowa  Ben in Otis   Pair
  23:24  wisp       Q7    too close     CAPTURED
  23:25  carrot     P7    out of frame  out of frame
  00:14  column     P8    too close     out of frame
  00:32  column     Q7    too close     CAPTURED
  01:01  carrot     Q8    too close     CAPTURED
  01:08  wisp       Q7    behind cloud  CAPTURED
  01:18  column     Q7    behind cloud  CAPTURED
  02:06  jellyfish  R8    too close     CAPTURED
  02:25  carrot     R8    behind cloud  CAPTURED
  02:45  carrot     S8    behind cloud  CAPTURED
  03:29  column     T8    behind cloud  CAPTURED
  03:45  carrot     S9    CAPTURED      CAPTURED      51 deg, +2

12 flashes, 11 pictures, 1 pair: 2 points.

The night's best pair: a carrot over S9, at 03:45.
  +-------------------+  +-------------------+
  |  .   \\|//  ,     |  |     ,  \\|//   .  |
  |       \#/  \|/    |  |    \|/  \#/       |
  |        #    !   . |  | .   !    #        |
  |       /|    '     |  |     '    |\       |
  |__.--~~~~~~~~-.____|  |____.-~~~~~~~~--.__|
  +-------------------+  +-------------------+

Ada is in Kiowa, with 8h07 of sleep to spend.
Ben is in Otis, with 9h46 of sleep to spend.
Fuel: 183 L. Next grant: 2 of 15 points, with 6 nights to go.
Press Enter for today's forecasts, or type map last to see what happened.

Saved on day 2 of 28. To go on, start with --save july.summer.

(a new sitting)
Welcome back.

== Day 2 of 28, afternoon =====================================================
    A  B  C  D  E  F  G  H  I  J  K  L  M  N  O  P  Q  R  S  T  U  V  W  X
 1 ^^^^^^      nnn                                                          1
 2 ^^^^^^Ald---------------Bisnnnnnn      nnnnnn                  Dun       2
 3 ^^^    |  \           /  | nnn            Cutnnn(1)::::::::: /  | nnn    3
 4 ^^^    |     \ nnn:/:    |          (3) /     \ (2):::::::/:::: | nnnnnn 4
 5 ^^^    | ^^^^^^Elk:n:::: |    nnn:n::/:          \ ::::/::::::: |        5
 6 ^^^    |     /  | nnn    |       Fos:-:------------Gar:n::n:    |        6
 7 ^^^^^^ |  /     |        |     /     \           / nnn         Harnnn    7
 8 ^^^^^^Ion^^^    |    nnn |  /           \     /          (1) /    nnn    8
 9 ^^^    | ^^^^^^ |    nnnJas:-:------------[A]------------Lam             9
10 ^^^    | ^^^^^^ |     / ::::\::::   (3) / nnnnnn       / nnn \           10
11 ^^^    |    ^^^ |  /    :::::::\:nnn /    (1)       /           \ nnnnnn 11
12 ^^^    |    ^^^Mes            nnnNol---------(2)[B]               Paw    12
13 ^^^    |     /     \           /              / nnn \           /        13
14 ^^^^^^ |  /           \ nnn /       nnnnnn /           \     /           14
15 ^^^^^^Quinnnnnn         Rus------------Sab               Tipnnnnnn       15
16 ^^^^^^^^^   nnn      nnnnnn                              nnnnnn          16
    A  B  C  D  E  F  G  H  I  J  K  L  M  N  O  P  Q  R  S  T  U  V  W  X
   [A] Ada, [B] Ben, (1) forecast storm, ::: likely cloud, nnn hills, ^^^ peaks

(1) Bureau strong storm at O11, 23:00-04:00, drifting NE at 28 km/h
           weak storm at Q3, 00:30-03:30, drifting NE at 28 km/h
           strong storm at T8, 00:00-05:00, drifting NE at 28 km/h
(2) Model  severe storm at P12, 00:00-05:00, drifting NE at 28 km/h
           weak storm at Q4, 23:30-02:30, drifting NE at 28 km/h
(3) Hattie severe storm at M10, 22:00-03:00, drifting NE at 28 km/h
           weak storm at M4, 23:30-02:30, drifting NE at 28 km/h
Moon       55% lit, up 00:36-05:00, moving from E to S
Tomorrow   perhaps a weak storm in the north

Ada is in Kiowa, with 8h07 of sleep to spend.
Ben is in Otis, with 9h46 of sleep to spend.
Fuel: 183 L. Next grant: 2 of 15 points, with 6 nights to go.
Next: scout SQUARE, ada TOWN SQUARE, ben TOWN SQUARE, and then go. Or help.

== Night 1, the morning log ===================================================
There was a strong storm at R8, 23:00-04:00, drifting SE at 30 km/h.

  Time   Sprite     Over  Ada in Kiowa  Ben in Otis   Pair
  23:24  wisp       Q7    too close     CAPTURED
  23:25  carrot     P7    out of frame  out of frame
  00:14  column     P8    too close     out of frame
  00:32  column     Q7    too close     CAPTURED
  01:01  carrot     Q8    too close     CAPTURED
  01:08  wisp       Q7    behind cloud  CAPTURED
  01:18  column     Q7    behind cloud  CAPTURED
  02:06  jellyfish  R8    too close     CAPTURED
  02:25  carrot     R8    behind cloud  CAPTURED
  02:45  carrot     S8    behind cloud  CAPTURED
  03:29  column     T8    behind cloud  CAPTURED
  03:45  carrot     S9    CAPTURED      CAPTURED      51 deg, +2

12 flashes, 11 pictures, 1 pair: 2 points.

The night's best pair: a carrot over S9, at 03:45.
  +-------------------+  +-------------------+
  |  .   \\|//  ,     |  |     ,  \\|//   .  |
  |       \#/  \|/    |  |    \|/  \#/       |
  |        #    !   . |  | .   !    #        |
  |       /|    '     |  |     '    |\       |
  |__.--~~~~~~~~-.____|  |____.-~~~~~~~~--.__|
  +-------------------+  +-------------------+

    A  B  C  D  E  F  G  H  I  J  K  L  M  N  O  P  Q  R  S  T  U  V  W  X
 1 ^^^^^^      nnn                                                          1
 2 ^^^^^^Ald---------------Bisnnnnnn      nnnnnn                  Dun       2
 3 ^^^    |  \           /  | nnn            Cutnnn             /  | nnn    3
 4 ^^^    |     \ nnn /     |              /     \           /     | nnnnnn 4
 5 ^^^    | ^^^^^^Elknnn    |    nnnnnn /           \     /        |        5
 6 ^^^    |     /  | nnn    |       Fos------:-::-:#-#Garnnnnnn    |        6
 7 ^^^^^^ |  /     |        |     /     \    ::: *  * #n####      Harnnn    7
 8 ^^^^^^Ion^^^    |    nnn |  /           \ ::: *  *  *  *  * :/::::nnn    8
 9 ^^^    | ^^^^^^ |    nnnJas---------------[A]---#-##-# * Lam:::::::::    9
10 ^^^    | ^^^^^^ |     /     \           / nnnnnn      :/::n::\:::::::    10
11 ^^^    |    ^^^ |  /           \ nnn /              /    :::::::\:nnnnnn 11
12 ^^^    |    :^:Mes:::         nnnNol------------[B]               Paw    12
13 ^^^    |    :/:::::\:          /    ::::::    / nnn \           /        13
14 ^^^^^^ |  / ::::::    \ nnn /       :n::n: /           \     /           14
15 ^^^^^^Quinnnnnn         Rus---------:-:Sab               Tipnnnnnn       15
16 ^^^^^^^^^   nnn      nnnnnn                              nnnnnn          16
    A  B  C  D  E  F  G  H  I  J  K  L  M  N  O  P  Q  R  S  T  U  V  W  X
   * a flash, ### a storm at its height, ::: cloud at 01:00

Bureau is good on timing, and middling on the rest.
Model errs the same way each time, and dreams up storms.
Hattie knows clouds and a storm's strength, but is vague on where.

          Hits  False alarms  Surprises  Off by  Real storms lay
  Bureau  1     0             0          57 km   57 km SW of the call
  Model   1     0             0          103 km  103 km NW of the call
  Hattie  1     0             0          65 km   65 km SE of the call

A hit is within 200 km. Distances are averages. A square is 40 km.

== Night 2, the morning log ===================================================
There was a severe storm at N10, 22:30-03:30, drifting NE at 28 km/h.
There was a weak storm at O3 (Cutbank), 00:30-03:30, drifting NE at 28 km/h.

  Time   Sprite     Over  Ada in Kiowa  Ben in Otis  Pair
  22:52  column     M11   asleep        asleep
  22:56  carrot     M10   asleep        asleep
  23:07  column     M11   asleep        asleep
  23:57  wisp       M11   asleep        asleep
  23:59  carrot     N11   asleep        asleep
  00:04  carrot     M10   asleep        asleep
  00:06  jellyfish  M10   asleep        asleep
  00:32  wisp       O10   asleep        asleep
  00:46  carrot     O4    asleep        asleep
  00:53  wisp       N10   asleep        asleep
  01:09  column     O3    asleep        asleep
  01:11  carrot     N10   asleep        asleep
  01:15  wisp       O11   asleep        asleep
  01:54  carrot     O10   asleep        asleep
  02:00  wisp       O10   asleep        asleep
  02:14  wisp       O3    asleep        asleep
  02:39  carrot     N9    asleep        asleep
  02:40  column     N9    asleep        asleep
  02:51  wisp       P3    asleep        asleep
  03:15  carrot     P11   asleep        asleep
  03:29  wisp       P9    asleep        asleep

21 flashes, 0 pictures, 0 pairs: 0 points.

Ada is in Kiowa, with 12h00 of sleep to spend.
Ben is in Otis, with 12h00 of sleep to spend.
Fuel: 183 L. Next grant: 2 of 15 points, with 5 nights to go.
Press Enter for today's forecasts, or type map last to see what happened.

== Night 3, the morning log ===================================================
There was a weak storm at O7, 23:00-03:00, drifting NE at 28 km/h.

  Time   Sprite  Over  Ada in Kiowa  Ben in Otis  Pair
  00:49  column  O8    asleep        asleep
  01:29  wisp    O7    asleep        asleep
  01:57  wisp    O7    asleep        asleep

3 flashes, 0 pictures, 0 pairs: 0 points.

Ada is in Kiowa, with 12h00 of sleep to spend.
Ben is in Otis, with 12h00 of sleep to spend.
Fuel: 183 L. Next grant: 2 of 15 points, with 4 nights to go.
Press Enter for today's forecasts, or type map last to see what happened.

== Night 4, the morning log ===================================================
There was a strong storm at R8, 23:30-03:30, drifting NE at 12 km/h.
There was a weak storm at I12, 00:00-03:00, drifting NE at 12 km/h.

  Time   Sprite     Over  Ada in Kiowa  Ben in Otis  Pair
  00:19  carrot     R8    asleep        asleep
  00:19  column     R8    asleep        asleep
  00:22  column     I12   asleep        asleep
  00:23  wisp       R8    asleep        asleep
  00:25  jellyfish  R8    asleep        asleep
  00:38  carrot     R8    asleep        asleep
  00:41  wisp       J12   asleep        asleep
  01:16  column     R8    asleep        asleep
  01:17  carrot     R7    asleep        asleep
  01:19  column     S7    asleep        asleep
  01:26  column     I12   asleep        asleep
  01:42  column     R8    asleep        asleep
  01:54  column     I12   asleep        asleep
  02:15  jellyfish  R8    asleep        asleep
  02:52  column     J11   asleep        asleep

15 flashes, 0 pictures, 0 pairs: 0 points.

Ada is in Kiowa, with 12h00 of sleep to spend.
Ben is in Otis, with 12h00 of sleep to spend.
Fuel: 183 L. Next grant: 2 of 15 points, with 3 nights to go.
Press Enter for today's forecasts, or type map last to see what happened.

== Night 5, the morning log ===================================================
No storm formed, and there were only stars.

Ada is in Kiowa, with 12h00 of sleep to spend.
Ben is in Otis, with 12h00 of sleep to spend.
Fuel: 183 L. Next grant: 2 of 15 points, with 2 nights to go.
Press Enter for today's forecasts, or type map last to see what happened.

== Night 6, the morning log ===================================================
There was a strong storm at L9, 21:30-01:30, drifting E at 8 km/h.

  Time   Sprite     Over  Ada in Kiowa  Ben in Otis  Pair
  22:54  column     L9    asleep        asleep
  23:01  carrot     L9    asleep        asleep
  23:34  carrot     L8    asleep        asleep
  23:47  jellyfish  L9    asleep        asleep
  00:00  column     M9    asleep        asleep
  00:40  wisp       L9    asleep        asleep
  01:16  column     L10   asleep        asleep

7 flashes, 0 pictures, 0 pairs: 0 points.

Ada is in Kiowa, with 12h00 of sleep to spend.
Ben is in Otis, with 12h00 of sleep to spend.
Fuel: 183 L. Next grant: 2 of 15 points, with 1 night to go.
Press Enter for today's forecasts, or type map last to see what happened.

== Night 7, the morning log ===================================================
There was a weak storm at N5, 01:00-04:00, drifting NE at 29 km/h.
There was a weak storm at F7, 22:00-03:00, drifting NE at 29 km/h.

  Time   Sprite  Over  Ada in Kiowa  Ben in Otis  Pair
  23:26  column  F7    asleep        asleep
  00:32  wisp    G7    asleep        asleep
  01:08  column  G7    asleep        asleep
  01:16  column  M6    asleep        asleep
  01:39  wisp    H6    asleep        asleep
  02:00  wisp    N5    asleep        asleep
  02:25  wisp    N4    asleep        asleep
  02:42  wisp    N5    asleep        asleep
  02:57  column  H6    asleep        asleep

9 flashes, 0 pictures, 0 pairs: 0 points.

WEEK 1 REVIEW: 2 points, of 15 needed. There's no grant. Go on with what's in
the tank, but a second miss ends the expedition.

Ada is in Kiowa, with 12h00 of sleep to spend.
Ben is in Otis, with 12h00 of sleep to spend.
Fuel: 183 L. Next grant: 0 of 25 points, with 7 nights to go.
Press Enter for today's forecasts, or type map last to see what happened.

Saved on day 8 of 28. To go on, start with --save july.summer.

(a new sitting)
Welcome back.

== Day 8 of 28, afternoon =====================================================
    A  B  C  D  E  F  G  H  I  J  K  L  M  N  O  P  Q  R  S  T  U  V  W  X
 1 ^^^^^^      nnn                                                          1
 2 ^^^^^^Ald---------------Bisnnnnnn      nnnnnn               (2)Dun       2
 3 ^^^    |  \           /  | nnn            Cutnnn             /  | nnn    3
 4 ^^^    |     \ nnn /     |              /     \           /     | nnnnnn 4
 5 ^^^    | ^^^^^^Elknnn    |    nnnnnn /           \     /        |        5
 6 ^^^    |     /  | nnn    |       Fos---------------Garnnnnnn    |        6
 7 ^^^^^^ |  /     |        |     /     \           / nnn         Harnnn    7
 8 ^^^^^^Ion^^^    |    nnn |  /           \     /              /    nnn    8
 9 ^^^    | ^^^^^^ |    nnnJas---------------[A]------------Lam             9
10 ^^^    | ^^^^^^ |     /     \           / nnnnnn       / nnn:\::::       10
11 ^^^    |    ^^^ |  /           \ nnn /              /       ::::\:nnnnnn 11
12 ^^^    |    ^^^Mes            nnnNol------------[B]      :::::::::Paw    12
13 ^^^    |     /     \           /              / nnn \           /        13
14 ^^^^^^ |  /           \ nnn /       nnnnnn /           \     /           14
15 ^^^^^^Quinnnnnn         Rus------------Sab            :::Tipnnnnnn       15
16 ^^^^^^^^^   nnn      nnnnnn                        ::::::nnnnnn          16
    A  B  C  D  E  F  G  H  I  J  K  L  M  N  O  P  Q  R  S  T  U  V  W  X
   [A] Ada, [B] Ben, (1) forecast storm, ::: likely cloud, nnn hills, ^^^ peaks

(1) Bureau no storms
(2) Model  strong storm at U2, 22:30-01:30, drifting NE at 26 km/h
(3) Hattie no storms
Moon       none tonight
Tomorrow   perhaps a strong storm in the north

Ada is in Kiowa, with 12h00 of sleep to spend.
Ben is in Otis, with 12h00 of sleep to spend.
Fuel: 183 L. Next grant: 0 of 25 points, with 7 nights to go.
Next: scout SQUARE, ada TOWN SQUARE, ben TOWN SQUARE, and then go. Or help.

== Night 8, the morning log ===================================================
No storm formed, and there were only stars.

Ada is in Kiowa, with 12h00 of sleep to spend.
Ben is in Otis, with 12h00 of sleep to spend.
Fuel: 183 L. Next grant: 0 of 25 points, with 6 nights to go.
Press Enter for today's forecasts, or type map last to see what happened.

== Night 9, the morning log ===================================================
There was a weak storm at F6, 00:30-04:30, drifting E at 13 km/h.
There was a weak storm at F14, 00:30-04:30, drifting E at 13 km/h.

  Time   Sprite     Over  Ada in Kiowa  Ben in Otis  Pair
  00:33  column     E14   asleep        asleep
  00:47  jellyfish  E14   asleep        asleep
  00:50  wisp       E15   asleep        asleep
  01:26  wisp       F6    asleep        asleep
  01:30  column     F14   asleep        asleep
  01:59  wisp       F14   asleep        asleep
  02:39  carrot     F14   asleep        asleep
  03:09  wisp       F6    asleep        asleep
  03:36  wisp       F6    asleep        asleep

9 flashes, 0 pictures, 0 pairs: 0 points.

Ada is in Kiowa, with 12h00 of sleep to spend.
Ben is in Otis, with 12h00 of sleep to spend.
Fuel: 183 L. Next grant: 0 of 25 points, with 5 nights to go.
Press Enter for today's forecasts, or type map last to see what happened.

== Night 10, the morning log ==================================================
There was a weak storm at J7, 22:00-03:00, drifting NE at 25 km/h.

  Time   Sprite  Over  Ada in Kiowa  Ben in Otis  Pair
  23:36  carrot  J6    asleep        asleep
  23:50  column  J7    asleep        asleep
  23:58  wisp    J7    asleep        asleep
  00:31  column  J7    asleep        asleep

4 flashes, 0 pictures, 0 pairs: 0 points.

Ada is in Kiowa, with 12h00 of sleep to spend.
Ben is in Otis, with 12h00 of sleep to spend.
Fuel: 183 L. Next grant: 0 of 25 points, with 4 nights to go.
Press Enter for today's forecasts, or type map last to see what happened.

== Night 11, the morning log ==================================================
There was a strong storm at H4, 22:00-03:00, drifting E at 11 km/h.

  Time   Sprite  Over  Ada in Kiowa  Ben in Otis  Pair
  22:30  wisp    H4    asleep        asleep
  22:33  wisp    H3    asleep        asleep
  23:16  wisp    H4    asleep        asleep
  23:23  wisp    H4    asleep        asleep
  23:28  column  H3    asleep        asleep
  01:49  carrot  I3    asleep        asleep
  02:16  carrot  I4    asleep        asleep
  02:41  column  J4    asleep        asleep
  02:46  column  I3    asleep        asleep

9 flashes, 0 pictures, 0 pairs: 0 points.

Ada is in Kiowa, with 12h00 of sleep to spend.
Ben is in Otis, with 12h00 of sleep to spend.
Fuel: 183 L. Next grant: 0 of 25 points, with 3 nights to go.
Press Enter for today's forecasts, or type map last to see what happened.

== Night 12, the morning log ==================================================
There was a strong storm at G5, 23:00-02:00, drifting SE at 12 km/h.

  Time   Sprite     Over  Ada in Kiowa  Ben in Otis  Pair
  23:06  jellyfish  F5    asleep        asleep
  23:13  jellyfish  G5    asleep        asleep
  23:36  column     F5    asleep        asleep
  23:45  carrot     F5    asleep        asleep
  00:05  wisp       F5    asleep        asleep
  00:33  carrot     G5    asleep        asleep
  01:59  column     G6    asleep        asleep

7 flashes, 0 pictures, 0 pairs: 0 points.

Ada is in Kiowa, with 12h00 of sleep to spend.
Ben is in Otis, with 12h00 of sleep to spend.
Fuel: 183 L. Next grant: 0 of 25 points, with 2 nights to go.
Press Enter for today's forecasts, or type map last to see what happened.

== Night 13, the morning log ==================================================
There was a strong storm at H10, 00:30-04:30, drifting E at 23 km/h.
There was a weak storm at P4, 00:00-04:00, drifting E at 23 km/h.

  Time   Sprite     Over  Ada in Kiowa  Ben in Otis  Pair
  00:13  wisp       O4    asleep        asleep
  00:38  carrot     O4    asleep        asleep
  00:58  wisp       G10   asleep        asleep
  01:05  carrot     H11   asleep        asleep
  01:27  column     H11   asleep        asleep
  01:33  column     O4    asleep        asleep
  01:43  carrot     H11   asleep        asleep
  01:59  jellyfish  P4    asleep        asleep
  02:07  wisp       P5    asleep        asleep
  02:58  jellyfish  I11   asleep        asleep
  03:23  wisp       Q4    asleep        asleep
  03:55  wisp       I10   asleep        asleep
  04:27  wisp       H10   asleep        asleep

13 flashes, 0 pictures, 0 pairs: 0 points.

Ada is in Kiowa, with 12h00 of sleep to spend.
Ben is in Otis, with 12h00 of sleep to spend.
Fuel: 183 L. Next grant: 0 of 25 points, with 1 night to go.
Press Enter for today's forecasts, or type map last to see what happened.

== Night 14, the morning log ==================================================
There was a severe storm at M7, 02:00-05:00, drifting E at 13 km/h.
There was a weak storm at V3, 21:30-01:30, drifting E at 13 km/h.

  Time   Sprite     Over  Ada in Kiowa  Ben in Otis  Pair
  21:32  wisp       U3    asleep        asleep
  23:27  wisp       V3    asleep        asleep
  00:00  wisp       V3    asleep        asleep
  01:15  column     V3    asleep        asleep
  02:23  column     M7    asleep        asleep
  02:41  jellyfish  M7    asleep        asleep
  03:14  wisp       N6    asleep        asleep
  03:15  jellyfish  N7    asleep        asleep
  03:23  carrot     M8    asleep        asleep
  03:37  carrot     N7    asleep        asleep
  03:38  wisp       M6    asleep        asleep
  03:52  column     N7    asleep        asleep
  03:59  carrot     M6    asleep        asleep
  04:00  carrot     N7    asleep        asleep

14 flashes, 0 pictures, 0 pairs: 0 points.

WEEK 2 REVIEW: 0 points, of 25 needed. That's a second miss, and the foundation
wants its cameras back.

== The end of the summer ======================================================
In 14 nights and 369 km: 123 flashes, 11 pictures, 1 pair: 2 points.
The summer's best pair: a carrot over S9, at 03:45.
  +-------------------+  +-------------------+
  |  .   \\|//  ,     |  |     ,  \\|//   .  |
  |       \#/  \|/    |  |    \|/  \#/       |
  |        #    !   . |  | .   !    #        |
  |       /|    '     |  |     '    |\       |
  |__.--~~~~~~~~-.____|  |____.-~~~~~~~~--.__|
  +-------------------+  +-------------------+
The local paper prints one of your pictures, upside down.
To chase the same storms again, start with --seed 1.

(a new sitting)
== The end of the summer ======================================================
In 14 nights and 369 km: 123 flashes, 11 pictures, 1 pair: 2 points.
The summer's best pair: a carrot over S9, at 03:45.
  +-------------------+  +-------------------+
  |  .   \\|//  ,     |  |     ,  \\|//   .  |
  |       \#/  \|/    |  |    \|/  \#/       |
  |        #    !   . |  | .   !    #        |
  |       /|    '     |  |     '    |\       |
  |__.--~~~~~~~~-.____|  |____.-~~~~~~~~--.__|
  +-------------------+  +-------------------+
The local paper prints one of your pictures, upside down.
To chase the same storms again, start with --seed 1.

