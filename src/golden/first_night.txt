A SUMMER CHASING SPRITES

Sprites are brief red glows, far above a thunderstorm. From under the storm you
see only rain. You have two vans, two cameras and four weeks. Put Ada's crew and
Ben's about six squares from a storm, on different sides of it, and catch the
same flash with both. Those pairs earn the fuel to go on.

Type help for the commands, or rules for the fine print.

== Day 1 of 28, afternoon =====================================================
    A  B  C  D  E  F  G  H  I  J  K  L  M  N  O  P  Q  R  S  T  U  V  W  X
 1 ^^^^^^      nnn                                                          1
 2 ^^^^^^Ald---------------Bisnnnnnn      nnnnnn                  Dun       2
 3 ^^^    |  \           /  | nnn            Cutnnn             /  | nnn    3
 4 ^^^    |     \ nnn /     |              /     \           /     | nnnnnn 4
 5 ^^^    | ^^^^^^Elknnn    |    nnnnnn /           \     /        |        5
 6 ^^^    |     /  | nnn    |       [A]------------(3)(1)nnnnnn    |        6
 7 ^^^^^^ |  /     |        |     /     \           / nnn         Harnnn    7
 8 ^^^^^^Ion^^^    |    nnn |  /           \ ::::/:         ::::/::::nnn    8
 9 ^^^    | ^^^^^^ |    nnnJas---------------Kio:-:------:-:(2):::::::::    9
10 ^^^    | ^^^^^^ |     /     \           / nnnnnn      :/::n::\:::::::    10
11 ^^^    |    ^^^ |  /           \ nnn /              /    :::::::\:nnnnnn 11
12 ^^^    |    ^^^Mes            nnn[B]------------Oti               Paw    12
13 ^^^    |     / ::: \           /    ::::::    / nnn \           /        13
14 ^^^^^^ |  /           \ nnn /       :n::n: /           \     /           14
15 ^^^^^^Quinnnnnn         Rus---------:-:Sab               Tipnnnnnn       15
16 ^^^^^^^^^   nnn      nnnnnn                              nnnnnn          16
    A  B  C  D  E  F  G  H  I  J  K  L  M  N  O  P  Q  R  S  T  U  V  W  X
   [A] Ada, [B] Ben, (1) forecast storm, ::: likely cloud, nnn hills, ^^^ peaks

(1) Bureau severe storm at R6 (Garnet), 22:30-03:30, drifting SE at 30 km/h
(2) Model  weak storm at T9 (Lamar), 22:00-03:00, drifting SE at 30 km/h
(3) Hattie strong storm at Q6, 22:30-03:30, drifting SE at 30 km/h
Moon       65% lit, up 23:48-05:00, moving from E to S
Tomorrow   perhaps a strong storm in the middle of the map

Ada is in Fossil, with 12h00 of sleep to spend.
Ben is in Nolan, with 12h00 of sleep to spend.
Fuel: 220 L. Next grant: 0 of 15 points, with 7 nights to go.
Next: scout SQUARE, ada TOWN SQUARE, ben TOWN SQUARE, and then go. Or help.

No night has passed yet.

Towns that look toward R6, with cloud and moon as forecast for 01:00:
  Town     Range   Bearing  Ada's drive  Ben's drive  In the way
  Otis     243 km  009 N    54 L, 5h59   20 L, 2h14
  Sable    393 km  024 NE   71 L, 7h52   37 L, 4h06   cloud (1,2,3), moon
  Kiowa    169 km  045 NE   17 L, 1h53   17 L, 1h53   cloud (1,3), moon
  Nolan    339 km  045 NE   34 L, 3h46   here         moon
  Jasper   379 km  072 E    17 L, 1h53   17 L, 1h53   moon
  Fossil   240 km  090 E    here         34 L, 3h46   cloud (2), moon
  Bison    393 km  114 SE   45 L, 5h00   45 L, 5h00   hills
  Cutbank  169 km  135 SE   17 L, 1h53   51 L, 5h38   moon
  Dunning  226 km  225 SW   47 L, 5h11   57 L, 6h16
  Harlan   164 km  284 W    49 L, 5h22   49 L, 5h22   cloud (2)
  Pawnee   312 km  320 NW   54 L, 5h59   54 L, 5h59   cloud (1,2,3)
  Lamar    144 km  326 NW   37 L, 4h06   37 L, 4h06   cloud (1,2,3)
  Tipton   368 km  347 N    71 L, 7h52   37 L, 4h06
Pairs score when the two bearings are 20 degrees apart, and double at 60.

Ada: drives 169 km to Kiowa, arriving at 18:53, and watches S7 through the wide
     lens, 21:00-05:00. Sleep tomorrow: 8h07.
Ben: stays in Nolan, and rests, with no square to watch. Sleep tomorrow: 12h00.
This burns 17 L of fuel, and leaves 203 L.

If a forecast is right, the carrot sprites you'd catch (and why not the rest):
              Ada                  Ben            Pairs
  Bureau  R6  5% (behind cloud)    none (asleep)  none
  Model   T9  75% (out of frame)   none (asleep)  none
  Hattie  Q6  none (out of frame)  none (asleep)  none

Ada: drives 169 km to Kiowa, arriving at 18:53, and watches S7 through the wide
     lens, 21:00-05:00. Sleep tomorrow: 8h07.
Ben: drives 200 km to Otis, arriving at 19:14, and watches S7 through the wide
     lens, 22:00-04:00. Sleep tomorrow: 9h46.
This burns 37 L of fuel, and leaves 183 L.

If a forecast is right, the carrot sprites you'd catch (and why not the rest):
              Ada                  Ben                 Pairs
  Bureau  R6  5% (behind cloud)    all                 5% at 33 deg
  Model   T9  75% (out of frame)   70% (out of frame)  70% at 50 deg
  Hattie  Q6  none (out of frame)  60% (out of frame)  none

== Night 1, the morning log ===================================================
There was a strong storm at R8, 23:00-04:00, drifting SE at 30 km/h.

  Time   Sprite     Over  Ada in Kiowa  Ben in Otis   Pair
  23:24  wisp       Q7    too close     CAPTURED
  23:25  carrot     P7    out of frame  out of frame
  00:14  column     P8    too close     out of frame
  00:32  column     Q7    too close     CAPTURED
  01:01  carrot     Q8    too close     CAPTURED
  01:08  wisp       Q7    behind cloud  CAPTURED
  01:18  column     Q7    behind cloud  CAPTURED
  02:06  jellyfish  R8    too close     CAPTURED
  02:25  carrot     R8    behind cloud  CAPTURED
  02:45  carrot     S8    behind cloud  CAPTURED
  03:29  column     T8    behind cloud  CAPTURED
  03:45  carrot     S9    CAPTURED      CAPTURED      51 deg, +2

12 flashes, 11 pictures, 1 pair: 2 points.

The night's best pair: a carrot over S9, at 03:45.
  +-------------------+  +-------------------+
  |  .   \\|//  ,     |  |     ,  \\|//   .  |
  |       \#/  \|/    |  |    \|/  \#/       |
  |        #    !   . |  | .   !    #        |
  |       /|    '     |  |     '    |\       |
  |__.--~~~~~~~~-.____|  |____.-~~~~~~~~--.__|
  +-------------------+  +-------------------+

Ada is in Kiowa, with 8h07 of sleep to spend.
Ben is in Otis, with 9h46 of sleep to spend.
Fuel: 183 L. Next grant: 2 of 15 points, with 6 nights to go.
Press Enter for today's forecasts, or type map last to see what happened.

    A  B  C  D  E  F  G  H  I  J  K  L  M  N  O  P  Q  R  S  T  U  V  W  X
 1 ^^^^^^      nnn                                                          1
 2 ^^^^^^Ald---------------Bisnnnnnn      nnnnnn                  Dun       2
 3 ^^^    |  \           /  | nnn            Cutnnn             /  | nnn    3
 4 ^^^    |     \ nnn /     |              /     \           /     | nnnnnn 4
 5 ^^^    | ^^^^^^Elknnn    |    nnnnnn /           \     /        |        5
 6 ^^^    |     /  | nnn    |       Fos------:-::-:#-#Garnnnnnn    |        6
 7 ^^^^^^ |  /     |        |     /     \    ::: *  * #n####      Harnnn    7
 8 ^^^^^^Ion^^^    |    nnn |  /           \ ::: *  *  *  *  * :/::::nnn    8
 9 ^^^    | ^^^^^^ |    nnnJas---------------[A]---#-##-# * Lam:::::::::    9
10 ^^^    | ^^^^^^ |     /     \           / nnnnnn      :/::n::\:::::::    10
11 ^^^    |    ^^^ |  /           \ nnn /              /    :::::::\:nnnnnn 11
12 ^^^    |    :^:Mes:::         nnnNol------------[B]               Paw    12
13 ^^^    |    :/:::::\:          /    ::::::    / nnn \           /        13
14 ^^^^^^ |  / ::::::    \ nnn /       :n::n: /           \     /           14
15 ^^^^^^Quinnnnnn         Rus---------:-:Sab               Tipnnnnnn       15
16 ^^^^^^^^^   nnn      nnnnnn                              nnnnnn          16
    A  B  C  D  E  F  G  H  I  J  K  L  M  N  O  P  Q  R  S  T  U  V  W  X
   * a flash, ### a storm at its height, ::: cloud at 01:00

== Day 2 of 28, afternoon =====================================================
    A  B  C  D  E  F  G  H  I  J  K  L  M  N  O  P  Q  R  S  T  U  V  W  X
 1 ^^^^^^      nnn                                                          1
 2 ^^^^^^Ald---------------Bisnnnnnn      nnnnnn                  Dun       2
 3 ^^^    |  \           /  | nnn            Cutnnn(1)::::::::: /  | nnn    3
 4 ^^^    |     \ nnn:/:    |          (3) /     \ (2):::::::/:::: | nnnnnn 4
 5 ^^^    | ^^^^^^Elk:n:::: |    nnn:n::/:          \ ::::/::::::: |        5
 6 ^^^    |     /  | nnn    |       Fos:-:------------Gar:n::n:    |        6
 7 ^^^^^^ |  /     |        |     /     \           / nnn         Harnnn    7
 8 ^^^^^^Ion^^^    |    nnn |  /           \     /          (1) /    nnn    8
 9 ^^^    | ^^^^^^ |    nnnJas:-:------------[A]------------Lam             9
10 ^^^    | ^^^^^^ |     / ::::\::::   (3) / nnnnnn       / nnn \           10
11 ^^^    |    ^^^ |  /    :::::::\:nnn /    (1)       /           \ nnnnnn 11
12 ^^^    |    ^^^Mes            nnnNol---------(2)[B]               Paw    12
13 ^^^    |     /     \           /              / nnn \           /        13
14 ^^^^^^ |  /           \ nnn /       nnnnnn /           \     /           14
15 ^^^^^^Quinnnnnn         Rus------------Sab               Tipnnnnnn       15
16 ^^^^^^^^^   nnn      nnnnnn                              nnnnnn          16
    A  B  C  D  E  F  G  H  I  J  K  L  M  N  O  P  Q  R  S  T  U  V  W  X
   [A] Ada, [B] Ben, (1) forecast storm, ::: likely cloud, nnn hills, ^^^ peaks

(1) Bureau strong storm at O11, 23:00-04:00, drifting NE at 28 km/h
           weak storm at Q3, 00:30-03:30, drifting NE at 28 km/h
           strong storm at T8, 00:00-05:00, drifting NE at 28 km/h
(2) Model  severe storm at P12, 00:00-05:00, drifting NE at 28 km/h
           weak storm at Q4, 23:30-02:30, drifting NE at 28 km/h
(3) Hattie severe storm at M10, 22:00-03:00, drifting NE at 28 km/h
           weak storm at M4, 23:30-02:30, drifting NE at 28 km/h
Moon       55% lit, up 00:36-05:00, moving from E to S
Tomorrow   perhaps a weak storm in the north

Ada is in Kiowa, with 8h07 of sleep to spend.
Ben is in Otis, with 9h46 of sleep to spend.
Fuel: 183 L. Next grant: 2 of 15 points, with 6 nights to go.
Next: scout SQUARE, ada TOWN SQUARE, ben TOWN SQUARE, and then go. Or help.

Bureau is good on timing, and middling on the rest.
Model errs the same way each time, and dreams up storms.
Hattie knows clouds and a storm's strength, but is vague on where.

          Hits  False alarms  Surprises  Off by  Real storms lay
  Bureau  1     0             0          57 km   57 km SW of the call
  Model   1     0             0          103 km  103 km NW of the call
  Hattie  1     0             0          65 km   65 km SE of the call

A hit is within 200 km. Distances are averages. A square is 40 km.

    A  B  C  D  E  F  G  H  I  J  K  L  M  N  O  P  Q  R  S  T  U  V  W  X
 1 ^^^^^^      nnn                                                          1
 2 ^^^^^^Ald---------------Bisnnnnnn      nnnnnn                  Dun       2
 3 ^^^    |  \           /  | nnn      ######Cutnnn      :::::: /  | nnn    3
 4 ^^^    |     \ nnn:/:    |       #######/#    \    :::::::/:::: | nnnnnn 4
 5 ^^^    | ^^^^^^Elk:n:::: |    nnnnnn#/####       \ ::::/::::::: |        5
 6 ^^^    |     / :|::n:    |       Fos:-:------------Gar:n::n:    |        6
 7 ^^^^^^ |  /     |        |     / ::::\:          / nnn         Harnnn    7
 8 ^^^^^^Ion^^^    |    nnn |  /    ###### \     /              /    nnn    8
 9 ^^^    | ^^^^^^ |    nnnJas---#-##-##-##-#[A]------------Lam             9
10 ^^^    | ^^^^^^ |     /     \ ##########/#nnnnnn       / nnn \           10
11 ^^^    |    ^^^ |  /          #\##n##/####:::       /           \ nnnnnn 11
12 ^^^    |    ^^^Mes            nnnNol#-#:-::-::-:[B]               Paw    12
13 ^^^    |     /     \           /          ::: / nnn \           /        13
14 ^^^^^^ |  /           \ nnn /       nnnnnn /           \     /           14
15 ^^^^^^Quinnnnnn         Rus------------Sab               Tipnnnnnn       15
16 ^^^^^^^^^   nnn      nnnnnn                              nnnnnn          16
    A  B  C  D  E  F  G  H  I  J  K  L  M  N  O  P  Q  R  S  T  U  V  W  X
   ### a storm at its height, ::: cloud at 01:00

(3) Hattie severe storm at M10, 22:00-03:00, drifting NE at 28 km/h
           weak storm at M4, 23:30-02:30, drifting NE at 28 km/h

Study
  map             the map and tonight's forecasts (or just press Enter)
  map hattie      one forecast's storms and cloud: bureau, model or hattie
  scout k7        the towns that look toward a square, and the drives to them
  record          how each forecaster has done so far
Give orders, to ada, ben or both. The words may come in any order.
  ada kiowa k3    drive to Kiowa (kio will do) and point the camera at K3
  ben long        use the long lens, or go back to the wide one
  both 23-03      watch only from 23:00 to 03:00, which saves sleep
  ada rest        cancel her orders. With a town, drive there and go to bed
  undo            take back the last order
  plan            the cost of tonight's orders, and what they might catch
Then
  go              let the night pass. A crew with no square to watch rests
  log, map last   last night's log, and what its weather really was
  rules, help, quit

Weather  A square is 40 km. The night's weather is fixed before you give any
         orders, and the forecasts are guesses at it. A storm is at its square
         halfway through its hours.
Frame    The wide lens sees 60 degrees across and nothing nearer than 110 km.
         The long lens sees 30 degrees across and nothing nearer than 190 km,
         but it reaches 50% farther. A camera stays on its square all night.
Range    The wide lens records a wisp to 240 km, a column to 320 km, a carrot to
         400 km, a jellyfish to 520 km. A full moon takes 15% off that, or 45%
         if you look within a compass point of it.
Cloud    Any cloud on the nearest quarter of the way to a flash hides it, and
         that includes a storm's own. A storm's hours are when it makes sprites.
         Its cloud is there all night.
Hills    Only the square next to the town counts, in the direction of the flash.
         Hills hide what's beyond 260 km, and peaks what's beyond 160 km.
Fuel     The vans leave at 17:00, do 90 km/h, and burn 1 L every 10 km. It's
         dark 21:00-05:00.
Sleep    An hour of driving or watching spends an hour of sleep. A crew gets 6
         hours back each day, and can store 12.
Pairs    Both crews have to record the same flash, from at least 20 degrees
         apart. Points: wisp 1, column 1, carrot 2, jellyfish 4. They double
         from 60 degrees.
Grants   The four weeks need 15, 25, 35, 45 points, each counted afresh. A grant
         is 150 L, and 1 L for each of the week's points. A second missed grant
         ends the expedition.

== The end of the summer ======================================================
In 1 night and 369 km: 12 flashes, 11 pictures, 1 pair: 2 points.
The summer's best pair: a carrot over S9, at 03:45.
  +-------------------+  +-------------------+
  |  .   \\|//  ,     |  |     ,  \\|//   .  |
  |       \#/  \|/    |  |    \|/  \#/       |
  |        #    !   . |  | .   !    #        |
  |       /|    '     |  |     '    |\       |
  |__.--~~~~~~~~-.____|  |____.-~~~~~~~~--.__|
  +-------------------+  +-------------------+
The local paper prints one of your pictures, upside down.
To chase the same storms again, start with --seed 1.

