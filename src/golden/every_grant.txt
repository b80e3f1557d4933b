A SUMMER CHASING SPRITES

Sprites are brief red glows, far above a thunderstorm. From under the storm you
see only rain. You have two vans, two cameras and four weeks. Put Ada's crew and
Ben's about six squares from a storm, on different sides of it, and catch the
same flash with both. Those pairs earn the fuel to go on.

Type help for the commands, or rules for the fine print.

== Day 1 of 28, afternoon =====================================================
    A  B  C  D  E  F  G  H  I  J  K  L  M  N  O  P  Q  R  S  T  U  V  W  X
 1 ^^^^^^      nnn                                                          1
 2 ^^^^^^Ald---------------Bisnnnnnn      nnnnnn                  Dun       2
 3 ^^^    | :\:::::::    /  | nnn            Cutnnn             /  | nnn    3
 4 ^^^   :|:::::\::n: /     |              /     \           /     | nnnnnn 4
 5 ^^^   :|::^::^:Elknnn    | ::::n::n::/:          \     /        |        5
 6 ^^^    |     /  | nnn    | ::::::[A]:-:------------Garnnn:n:::::|:       6
 7 ^^^^^^ |  /     |        |    :/:::::\:          / nnn   ::::::Har:n:    7
 8 ^^^^^^Ion^^^    |    nnn |  / ::::::::: \     /          ::::/::::nnn    8
 9 ^^^    | ^^^^^^ |    nnnJas---------------Kio------------Lam             9
10 ^^^    | ^^^^^^ |     /     \           / nnn(2)       / nnn \           10
11 ^^^    |    ^^^ |  /           \ nnn /              /           \ nnnnnn 11
12 ^^^    |    ^^^Mes            nnn[B]------------Oti               Paw    12
13 ^^^    |     /     \ ::::::    /              / nnn \           /        13
14 ^^^^^^ |  /          :\::n: /       nnnnnn /           \     /           14
15 ^^^^^^Quinnnnnn         Rus------------Sab               Tipnnnnnn       15
16 ^^^^^^^^^   nnn      nnnnnn                              nnnnnn          16
    A  B  C  D  E  F  G  H  I  J  K  L  M  N  O  P  Q  R  S  T  U  V  W  X
   [A] Ada, [B] Ben, (1) forecast storm, ::: likely cloud, nnn hills, ^^^ peaks

(1) Bureau no storms
(2) Model  strong storm at P10, 23:00-04:00, drifting E at 13 km/h
(3) Hattie no storms
Moon       55% lit, up 21:00-23:24, moving from SW to W
Tomorrow   looks quiet

Ada is in Fossil, with 12h00 of sleep to spend.
Ben is in Nolan, with 12h00 of sleep to spend.
Fuel: 220 L. Next grant: 0 of 15 points, with 7 nights to go.
Next: scout SQUARE, ada TOWN SQUARE, ben TOWN SQUARE, and then go. Or help.

Ada: drives 240 km to Garnet, arriving at 19:40, and watches R10 through the
     wide lens, 23:00-04:00. Sleep tomorrow: 10h20.
Ben: stays in Nolan, and rests, with no square to watch. Sleep tomorrow: 12h00.
This burns 24 L of fuel, and leaves 196 L.

If a forecast is right, the carrot sprites you'd catch (and why not the rest):
              Ada                 Ben            Pairs
  Model  P10  70% (out of frame)  none (asleep)  none

Ada: drives 240 km to Garnet, arriving at 19:40, and watches R10 through the
     wide lens, 23:00-04:00. Sleep tomorrow: 10h20.
Ben: stays in Nolan, and watches S9 through the long lens, 23:00-04:00. Sleep
     tomorrow: 12h00.
This burns 24 L of fuel, and leaves 196 L.

If a forecast is right, the carrot sprites you'd catch (and why not the rest):
              Ada                 Ben              Pairs
  Model  P10  70% (out of frame)  35% (too close)  35% at 137 deg

== Night 1, the morning log ===================================================
There was a weak storm at S10, 23:00-04:00, drifting E at 13 km/h.

  Time   Sprite  Over  Ada in Garnet  Ben in Nolan  Pair
  00:36  wisp    R11   CAPTURED       CAPTURED      101 deg, +2
  00:40  carrot  S11   CAPTURED       CAPTURED      91 deg, +4
  00:53  column  S11   CAPTURED       CAPTURED      93 deg, +2
  01:43  wisp    S10   CAPTURED       CAPTURED      99 deg, +2
  02:04  wisp    S11   CAPTURED       CAPTURED      84 deg, +2
  02:24  column  S10   CAPTURED       CAPTURED      97 deg, +2
  02:49  column  S10   CAPTURED       CAPTURED      91 deg, +2

7 flashes, 14 pictures, 7 pairs: 16 points.

The night's best pair: a carrot over S11, at 00:40.
  +-------------------+  +-------------------+
  |  .   \\|//  ,     |  |     ,  \\|//   .  |
  |       \#/  \|/    |  |    \|/  \#/       |
  |        #    !   . |  | .   !    #        |
  |       /|    '     |  |     '    |\       |
  |__.--~~~~~~~~-.____|  |____.-~~~~~~~~--.__|
  +-------------------+  +-------------------+

Ada is in Garnet, with 10h20 of sleep to spend.
Ben is in Nolan, with 12h00 of sleep to spend.
Fuel: 196 L. Next grant: 16 of 15 points, with 6 nights to go.
Press Enter for today's forecasts, or type map last to see what happened.

== Night 2, the morning log ===================================================
No storm formed, and there were only stars.

Ada is in Garnet, with 12h00 of sleep to spend.
Ben is in Nolan, with 12h00 of sleep to spend.
Fuel: 196 L. Next grant: 16 of 15 points, with 5 nights to go.
Press Enter for today's forecasts, or type map last to see what happened.

Ada: drives 226 km to Dunning, arriving at 19:31, and watches R7 through the
     long lens, 21:30-02:30. Sleep tomorrow: 10h29.
Ben: stays in Nolan, and rests, with no square to watch. Sleep tomorrow: 12h00.
This burns 23 L of fuel, and leaves 173 L.

If a forecast is right, the carrot sprites you'd catch (and why not the rest):
               Ada                  Ben            Pairs
  Bureau  R5   65% (out of frame)   none (asleep)  none
  Bureau  V14  none (out of frame)  none (asleep)  none
  Model   O8   60% (out of frame)   none (asleep)  none
  Hattie  S6   80% (asleep)         none (asleep)  none

Ada: drives 226 km to Dunning, arriving at 19:31, and watches R7 through the
     long lens, 21:30-02:30. Sleep tomorrow: 10h29.
Ben: stays in Nolan, and watches S7 through the long lens, 21:30-02:30. Sleep
     tomorrow: 12h00.
This burns 23 L of fuel, and leaves 173 L.

If a forecast is right, the carrot sprites you'd catch (and why not the rest):
               Ada                  Ben                  Pairs
  Bureau  R5   65% (out of frame)   70% (out of frame)   65% at 179 deg
  Bureau  V14  none (out of frame)  none (out of frame)  none
  Model   O8   60% (out of frame)   20% (out of frame)   20% at 176 deg
  Hattie  S6   80% (asleep)         80% (asleep)         80% at 170 deg

== Night 3, the morning log ===================================================
There was a strong storm at R8, 21:30-02:30, drifting SE at 18 km/h.

  Time   Sprite     Over  Ada in Dunning  Ben in Nolan  Pair
  21:56  column     Q8    CAPTURED        CAPTURED      171 deg, +2
  22:16  column     Q8    CAPTURED        CAPTURED      168 deg, +2
  22:45  carrot     Q7    CAPTURED        CAPTURED      178 deg, +4
  23:00  carrot     Q7    CAPTURED        CAPTURED      177 deg, +4
  23:02  column     Q8    CAPTURED        CAPTURED      172 deg, +2
  23:38  wisp       R8    moonlight       CAPTURED
  00:41  jellyfish  S8    CAPTURED        CAPTURED      150 deg, +8
  02:24  wisp       S9    CAPTURED        CAPTURED      141 deg, +2
  02:29  column     S8    CAPTURED        CAPTURED      147 deg, +2

9 flashes, 17 pictures, 8 pairs: 26 points.

The night's best pair: a jellyfish over S8, at 00:41.
  +-------------------+  +-------------------+
  | .  .-=#####=-.    |  |    .-=#####=-.  . |
  |   (###########) . |  | . (###########)   |
  |    /|(|/|\||)\    |  |    /(||/|\|)|\    |
  |   ' ( :/ | :\ '   |  |   ' /: | \: ) '   |
  |_.-~~~~~~~~~~~~-.__|  |__.-~~~~~~~~~~~~-._|
  +-------------------+  +-------------------+

Ada is in Dunning, with 10h29 of sleep to spend.
Ben is in Nolan, with 12h00 of sleep to spend.
Fuel: 173 L. Next grant: 42 of 15 points, with 4 nights to go.
Press Enter for today's forecasts, or type map last to see what happened.

== Night 4, the morning log ===================================================
There was a weak storm at O9 (Kiowa), 22:00-01:00, drifting NE at 10 km/h.
There was a weak storm at T15 (Tipton), 23:30-04:30, drifting NE at 10 km/h.

  Time   Sprite  Over  Ada in Dunning  Ben in Nolan  Pair
  22:46  wisp    O10   asleep          asleep
  23:32  carrot  O9    asleep          asleep
  00:31  wisp    T15   asleep          asleep
  01:00  wisp    T15   asleep          asleep
  01:44  wisp    T15   asleep          asleep
  01:57  wisp    U15   asleep          asleep

6 flashes, 0 pictures, 0 pairs: 0 points.

Ada is in Dunning, with 12h00 of sleep to spend.
Ben is in Nolan, with 12h00 of sleep to spend.
Fuel: 173 L. Next grant: 42 of 15 points, with 3 nights to go.
Press Enter for today's forecasts, or type map last to see what happened.

Ada: drives 200 km to Harlan, arriving at 19:14, and watches S6 through the wide
     lens, 23:00-03:00. Sleep tomorrow: 11h46.
Ben: stays in Nolan, and rests, with no square to watch. Sleep tomorrow: 12h00.
This burns 20 L of fuel, and leaves 153 L.

If a forecast is right, the carrot sprites you'd catch (and why not the rest):
               Ada                  Ben            Pairs
  Bureau  K12  none (out of frame)  none (asleep)  none
  Bureau  Q5   none (behind cloud)  none (asleep)  none
  Bureau  V14  none (out of frame)  none (asleep)  none
  Model   O2   none (behind cloud)  none (asleep)  none
  Model   O6   6% (behind cloud)    none (asleep)  none
  Model   R14  none (asleep)        none (asleep)  none
  Hattie  P8   25% (behind cloud)   none (asleep)  none
  Hattie  V15  none (out of frame)  none (asleep)  none

Ada: drives 200 km to Harlan, arriving at 19:14, and watches S6 through the wide
     lens, 23:00-03:00. Sleep tomorrow: 11h46.
Ben: stays in Nolan, and watches R7 through the wide lens, 23:00-03:00. Sleep
     tomorrow: 12h00.
This burns 20 L of fuel, and leaves 153 L.

If a forecast is right, the carrot sprites you'd catch (and why not the rest):
               Ada                  Ben                     Pairs
  Bureau  K12  none (out of frame)  none (under the storm)  none
  Bureau  Q5   none (behind cloud)  18% (under the storm)   none
  Bureau  V14  none (out of frame)  none (under the storm)  none
  Model   O2   none (behind cloud)  none (out of frame)     none
  Model   O6   6% (behind cloud)    87% (asleep)            6% at 116 deg
  Model   R14  none (asleep)        none (asleep)           none
  Hattie  P8   25% (behind cloud)   87% (asleep)            25% at 143 deg
  Hattie  V15  none (out of frame)  none (out of frame)     none

== Night 5, the morning log ===================================================
There was a severe storm at R7, 23:00-03:00, drifting E at 23 km/h.
There was a weak storm at U15, 23:00-02:00, drifting E at 23 km/h.

  Time   Sprite     Over  Ada in Harlan  Ben in Nolan  Pair
  23:04  jellyfish  Q7    behind cloud   CAPTURED
  23:08  wisp       Q7    behind cloud   too far
  23:15  wisp       R7    behind cloud   too far
  23:48  carrot     R8    CAPTURED       CAPTURED      157 deg, +4
  23:50  column     R7    behind cloud   moonlight
  23:51  column     U15   out of frame   out of frame
  00:04  wisp       Q7    behind cloud   too far
  00:16  carrot     R6    behind cloud   CAPTURED
  00:33  jellyfish  R7    behind cloud   CAPTURED
  00:41  wisp       V15   out of frame   out of frame
  00:47  carrot     U15   out of frame   out of frame
  01:10  wisp       S7    too close      too far
  01:15  column     Q7    behind cloud   moonlight
  02:00  carrot     R7    CAPTURED       CAPTURED      132 deg, +4

14 flashes, 7 pictures, 2 pairs: 8 points.

The night's best pair: a carrot over R8, at 23:48.
  +-------------------+  +-------------------+
  |  .   \\|//  ,     |  |     ,  \\|//   .  |
  |       \#/  \|/    |  |    \|/  \#/       |
  |        #    !   . |  | .   !    #        |
  |       /|    '     |  |     '    |\       |
  |__.--~~~~~~~~-.____|  |____.-~~~~~~~~--.__|
  +-------------------+  +-------------------+

Ada is in Harlan, with 11h46 of sleep to spend.
Ben is in Nolan, with 12h00 of sleep to spend.
Fuel: 153 L. Next grant: 50 of 15 points, with 2 nights to go.
Press Enter for today's forecasts, or type map last to see what happened.

Ada: stays in Harlan, and watches S2 through the wide lens, 23:00-04:00. Sleep
     tomorrow: 12h00.
Ben: stays in Nolan, and rests, with no square to watch. Sleep tomorrow: 12h00.
This burns 0 L of fuel, and leaves 153 L.

If a forecast is right, the carrot sprites you'd catch (and why not the rest):
              Ada                  Ben            Pairs
  Bureau  Q1  50% (moonlight)      none (asleep)  none
  Model   P3  none (behind cloud)  none (asleep)  none
  Hattie  Q1  5% (moonlight)       none (asleep)  none

Ada: stays in Harlan, and watches S2 through the wide lens, 23:00-04:00. Sleep
     tomorrow: 12h00.
Ben: drives 169 km to Kiowa, arriving at 18:53, and watches S4 through the long
     lens, 23:00-04:00. Sleep tomorrow: 11h07.
This burns 17 L of fuel, and leaves 136 L.

If a forecast is right, the carrot sprites you'd catch (and why not the rest):
              Ada                  Ben                  Pairs
  Bureau  Q1  50% (moonlight)      5% (out of frame)    none
  Model   P3  none (behind cloud)  none (out of frame)  none
  Hattie  Q1  5% (moonlight)       none (out of frame)  none

== Night 6, the morning log ===================================================
There was a strong storm at S3, 23:00-04:00, drifting E at 28 km/h.

  Time   Sprite     Over  Ada in Harlan  Ben in Kiowa  Pair
  23:44  carrot     R3    CAPTURED       CAPTURED      71 deg, +4
  23:49  column     R4    CAPTURED       CAPTURED      78 deg, +2
  00:17  wisp       R3    too far        out of frame
  00:25  jellyfish  R3    CAPTURED       CAPTURED      74 deg, +8
  01:39  wisp       S3    moonlight      CAPTURED
  02:24  carrot     S3    CAPTURED       CAPTURED      67 deg, +4
  02:39  column     S2    moonlight      CAPTURED
  02:42  column     S2    moonlight      CAPTURED
  02:55  carrot     T3    CAPTURED       CAPTURED      67 deg, +4
  03:08  wisp       T3    CAPTURED       moonlight

10 flashes, 14 pictures, 5 pairs: 22 points.

The night's best pair: a jellyfish over R3, at 00:25.
  +-------------------+  +-------------------+
  | .  .-=#####=-.    |  |    .-=#####=-.  . |
  |   (###########) . |  | . (###########)   |
  |    /|(|/|\||)\    |  |    /(||/|\|)|\    |
  |   ' ( :/ | :\ '   |  |   ' /: | \: ) '   |
  |_.-~~~~~~~~~~~~-.__|  |__.-~~~~~~~~~~~~-._|
  +-------------------+  +-------------------+

Ada is in Harlan, with 12h00 of sleep to spend.
Ben is in Kiowa, with 11h07 of sleep to spend.
Fuel: 136 L. Next grant: 72 of 15 points, with 1 night to go.
Press Enter for today's forecasts, or type map last to see what happened.

Ada: stays in Harlan, and watches Q3 through the long lens, 22:30-03:30. Sleep
     tomorrow: 12h00.
Ben: stays in Kiowa, and rests, with no square to watch. Sleep tomorrow: 12h00.
This burns 0 L of fuel, and leaves 136 L.

If a forecast is right, the carrot sprites you'd catch (and why not the rest):
               Ada                  Ben            Pairs
  Bureau  P3   90% (asleep)         none (asleep)  none
  Bureau  Q13  none (asleep)        none (asleep)  none
  Model   D4   none (out of frame)  none (asleep)  none
  Model   K13  none (out of frame)  none (asleep)  none
  Model   N3   55% (asleep)         none (asleep)  none
  Hattie  K12  none (out of frame)  none (asleep)  none
  Hattie  Q4   80% (asleep)         none (asleep)  none

Ada: stays in Harlan, and watches Q3 through the long lens, 22:30-03:30. Sleep
     tomorrow: 12h00.
Ben: stays in Kiowa, and watches P3 through the wide lens, 22:30-03:30. Sleep
     tomorrow: 12h00.
This burns 0 L of fuel, and leaves 136 L.

If a forecast is right, the carrot sprites you'd catch (and why not the rest):
               Ada                  Ben                  Pairs
  Bureau  P3   90% (asleep)         90% (asleep)         90% at 64 deg
  Bureau  Q13  none (asleep)        none (asleep)        none
  Model   D4   none (out of frame)  none (out of frame)  none
  Model   K13  none (out of frame)  none (out of frame)  none
  Model   N3   55% (asleep)         70% (asleep)         55% at 51 deg
  Hattie  K12  none (out of frame)  none (out of frame)  none
  Hattie  Q4   80% (asleep)         80% (asleep)         80% at 73 deg

== Night 7, the morning log ===================================================
There was a strong storm at Q3, 22:30-03:30, drifting SE at 21 km/h.
There was a weak storm at O13, 21:30-00:30, drifting SE at 21 km/h.

  Time   Sprite     Over  Ada in Harlan  Ben in Kiowa  Pair
  21:30  column     N12   asleep         asleep
  22:22  column     O13   asleep         asleep
  22:47  carrot     P3    CAPTURED       CAPTURED      61 deg, +4
  23:42  carrot     P3    CAPTURED       CAPTURED      64 deg, +4
  23:47  column     P3    CAPTURED       CAPTURED      66 deg, +2
  23:54  carrot     P3    CAPTURED       CAPTURED      66 deg, +4
  00:03  wisp       O13   out of frame   out of frame
  00:04  wisp       O3    moonlight      too far
  00:15  wisp       P14   out of frame   out of frame
  00:29  carrot     O14   out of frame   out of frame
  01:29  column     Q3    CAPTURED       CAPTURED      70 deg, +2
  01:59  jellyfish  Q4    CAPTURED       CAPTURED      80 deg, +8
  02:08  column     P3    CAPTURED       CAPTURED      69 deg, +2
  02:16  column     Q4    CAPTURED       CAPTURED      79 deg, +2
  02:21  column     R3    CAPTURED       CAPTURED      74 deg, +2

15 flashes, 18 pictures, 9 pairs: 30 points.

The night's best pair: a jellyfish over Q4, at 01:59.
  +-------------------+  +-------------------+
  | .  .-=#####=-.    |  |    .-=#####=-.  . |
  |   (###########) . |  | . (###########)   |
  |    /|(|/|\||)\    |  |    /(||/|\|)|\    |
  |   ' ( :/ | :\ '   |  |   ' /: | \: ) '   |
  |_.-~~~~~~~~~~~~-.__|  |__.-~~~~~~~~~~~~-._|
  +-------------------+  +-------------------+

WEEK 1 REVIEW: 102 points, of 15 needed. The next grant is yours: 252 L of fuel.

Ada is in Harlan, with 12h00 of sleep to spend.
Ben is in Kiowa, with 12h00 of sleep to spend.
Fuel: 388 L. Next grant: 0 of 25 points, with 7 nights to go.
Press Enter for today's forecasts, or type map last to see what happened.

Ada: stays in Harlan, and watches Q9 through the wide lens, 23:30-04:30. Sleep
     tomorrow: 12h00.
Ben: stays in Kiowa, and rests, with no square to watch. Sleep tomorrow: 12h00.
This burns 0 L of fuel, and leaves 388 L.

If a forecast is right, the carrot sprites you'd catch (and why not the rest):
              Ada                  Ben            Pairs
  Bureau  P7  20% (moonlight)      none (asleep)  none
  Model   D7  none (too far)       none (asleep)  none
  Model   I4  none (out of frame)  none (asleep)  none
  Model   O8  30% (moonlight)      none (asleep)  none
  Hattie  M3  none (out of frame)  none (asleep)  none
  Hattie  S8  85% (asleep)         none (asleep)  none

Ada: stays in Harlan, and watches Q9 through the wide lens, 23:30-04:30. Sleep
     tomorrow: 12h00.
Ben: drives 169 km to Nolan, arriving at 18:53, and watches Q8 through the long
     lens, 23:30-04:30. Sleep tomorrow: 11h07.
This burns 17 L of fuel, and leaves 371 L.

If a forecast is right, the carrot sprites you'd catch (and why not the rest):
              Ada                  Ben                  Pairs
  Bureau  P7  20% (moonlight)      30% (out of frame)   none
  Model   D7  none (too far)       none (out of frame)  none
  Model   I4  none (out of frame)  none (out of frame)  none
  Model   O8  30% (moonlight)      25% (out of frame)   none
  Hattie  M3  none (out of frame)  none (out of frame)  none
  Hattie  S8  85% (asleep)         90% (asleep)         85% at 170 deg

== Night 8, the morning log ===================================================
There was a strong storm at R8, 23:30-04:30, drifting E at 15 km/h.
There was a weak storm at K4, 00:30-04:30, drifting E at 15 km/h.

  Time   Sprite  Over  Ada in Harlan  Ben in Nolan  Pair
  23:39  wisp    Q9    moonlight      CAPTURED
  00:05  wisp    Q9    moonlight      CAPTURED
  00:10  column  Q9    CAPTURED       CAPTURED      166 deg, +2
  00:37  carrot  J4    out of frame   out of frame
  00:42  carrot  R8    CAPTURED       CAPTURED      166 deg, +4
  00:57  carrot  R9    CAPTURED       CAPTURED      166 deg, +4
  01:04  wisp    R9    moonlight      CAPTURED
  01:11  wisp    R8    moonlight      CAPTURED
  01:37  wisp    K4    out of frame   out of frame
  02:13  column  R9    CAPTURED       CAPTURED      172 deg, +2
  02:40  wisp    S8    moonlight      moonlight
  02:44  column  K4    out of frame   out of frame
  03:40  column  K4    out of frame   out of frame
  03:58  column  R8    CAPTURED       CAPTURED      156 deg, +2

14 flashes, 14 pictures, 5 pairs: 14 points.

The night's best pair: a carrot over R8, at 00:42.
  +-------------------+  +-------------------+
  |  .   \\|//  ,     |  |     ,  \\|//   .  |
  |       \#/  \|/    |  |    \|/  \#/       |
  |        #    !   . |  | .   !    #        |
  |       /|    '     |  |     '    |\       |
  |__.--~~~~~~~~-.____|  |____.-~~~~~~~~--.__|
  +-------------------+  +-------------------+

Ada is in Harlan, with 12h00 of sleep to spend.
Ben is in Nolan, with 11h07 of sleep to spend.
Fuel: 371 L. Next grant: 14 of 25 points, with 6 nights to go.
Press Enter for today's forecasts, or type map last to see what happened.

Ada: drives 200 km to Dunning, arriving at 19:14, and watches S4 through the
     wide lens, 22:30-01:30. Sleep tomorrow: 12h00.
Ben: stays in Nolan, and rests, with no square to watch. Sleep tomorrow: 12h00.
This burns 20 L of fuel, and leaves 351 L.

If a forecast is right, the carrot sprites you'd catch (and why not the rest):
              Ada                     Ben            Pairs
  Bureau  S3  41% (too close)         none (asleep)  none
  Model   Q3  none (under the storm)  none (asleep)  none
  Model   V3  none (asleep)           none (asleep)  none
  Hattie  T1  none (out of frame)     none (asleep)  none

Ada: drives 200 km to Dunning, arriving at 19:14, and watches S4 through the
     wide lens, 22:30-01:30. Sleep tomorrow: 12h00.
Ben: stays in Nolan, and watches R4 through the long lens, 22:30-01:30. Sleep
     tomorrow: 12h00.
This burns 20 L of fuel, and leaves 351 L.

If a forecast is right, the carrot sprites you'd catch (and why not the rest):
              Ada                     Ben                  Pairs
  Bureau  S3  41% (too close)         25% (behind cloud)   none
  Model   Q3  none (under the storm)  none (behind cloud)  none
  Model   V3  none (asleep)           none (asleep)        none
  Hattie  T1  none (out of frame)     none (moonlight)     none

== Night 9, the morning log ===================================================
There was a strong storm at S3, 22:30-01:30, drifting SE at 12 km/h.

  Time   Sprite  Over  Ada in Dunning  Ben in Nolan  Pair
  23:15  carrot  S4    CAPTURED        CAPTURED      161 deg, +4
  23:19  carrot  S3    CAPTURED        CAPTURED      145 deg, +4
  23:27  wisp    S4    CAPTURED        too far
  23:41  column  T3    too close       moonlight
  23:48  carrot  T3    too close       CAPTURED
  23:52  wisp    T3    too close       too far
  00:05  carrot  S3    CAPTURED        CAPTURED      151 deg, +4

7 flashes, 8 pictures, 3 pairs: 12 points.

The night's best pair: a carrot over S4, at 23:15.
  +-------------------+  +-------------------+
  |  .   \\|//  ,     |  |     ,  \\|//   .  |
  |       \#/  \|/    |  |    \|/  \#/       |
  |        #    !   . |  | .   !    #        |
  |       /|    '     |  |     '    |\       |
  |__.--~~~~~~~~-.____|  |____.-~~~~~~~~--.__|
  +-------------------+  +-------------------+

Ada is in Dunning, with 12h00 of sleep to spend.
Ben is in Nolan, with 12h00 of sleep to spend.
Fuel: 351 L. Next grant: 26 of 25 points, with 5 nights to go.
Press Enter for today's forecasts, or type map last to see what happened.

Ada: drives 200 km to Harlan, arriving at 19:14, and watches N8 through the long
     lens, 21:30-02:30. Sleep tomorrow: 10h46.
Ben: stays in Nolan, and rests, with no square to watch. Sleep tomorrow: 12h00.
This burns 20 L of fuel, and leaves 331 L.

If a forecast is right, the carrot sprites you'd catch (and why not the rest):
               Ada                  Ben            Pairs
  Bureau  N5   none (out of frame)  none (asleep)  none
  Bureau  Q12  none (out of frame)  none (asleep)  none
  Model   E9   none (too far)       none (asleep)  none
  Model   K7   90% (asleep)         none (asleep)  none
  Model   P11  none (out of frame)  none (asleep)  none
  Hattie  L10  all                  none (asleep)  none
  Hattie  R12  none (out of frame)  none (asleep)  none

Ada: drives 200 km to Harlan, arriving at 19:14, and watches N8 through the long
     lens, 21:30-02:30. Sleep tomorrow: 10h46.
Ben: stays in Nolan, and watches N7 through the long lens, 21:30-02:30. Sleep
     tomorrow: 12h00.
This burns 20 L of fuel, and leaves 331 L.

If a forecast is right, the carrot sprites you'd catch (and why not the rest):
               Ada                  Ben                  Pairs
  Bureau  N5   none (out of frame)  30% (behind hills)   none
  Bureau  Q12  none (out of frame)  none (out of frame)  none
  Model   E9   none (too far)       none (out of frame)  none
  Model   K7   90% (asleep)         none (out of frame)  none
  Model   P11  none (out of frame)  none (out of frame)  none
  Hattie  L10  all                  none (out of frame)  none
  Hattie  R12  none (out of frame)  none (out of frame)  none

== Night 10, the morning log ==================================================
There was a severe storm at N7, 21:30-02:30, drifting SE at 24 km/h.
There was a weak storm at R12, 23:00-02:00, drifting SE at 24 km/h.

  Time   Sprite     Over  Ada in Harlan  Ben in Nolan  Pair
  21:43  column     M6    CAPTURED       out of frame
  22:10  wisp       M6    moonlight      CAPTURED
  22:32  carrot     M6    out of frame   behind hills
  22:54  carrot     M6    CAPTURED       CAPTURED      93 deg, +4
  23:03  jellyfish  N6    CAPTURED       CAPTURED      103 deg, +8
  23:06  jellyfish  M7    CAPTURED       CAPTURED      101 deg, +8
  23:22  column     R12   out of frame   out of frame
  23:31  column     M6    CAPTURED       CAPTURED      97 deg, +2
  00:01  column     R12   out of frame   out of frame
  00:05  column     O7    CAPTURED       CAPTURED      120 deg, +2
  00:20  wisp       R12   out of frame   out of frame
  00:28  column     R12   out of frame   out of frame
  00:53  jellyfish  N6    CAPTURED       CAPTURED      105 deg, +8
  01:18  jellyfish  N8    CAPTURED       CAPTURED      124 deg, +8
  01:44  column     S13   out of frame   out of frame
  02:00  wisp       O8    CAPTURED       CAPTURED      130 deg, +2
  02:01  wisp       O7    CAPTURED       CAPTURED      119 deg, +2
  02:23  carrot     O7    CAPTURED       CAPTURED      126 deg, +4
  02:29  carrot     O7    CAPTURED       CAPTURED      119 deg, +4

19 flashes, 24 pictures, 11 pairs: 52 points.

The night's best pair: a jellyfish over N6, at 23:03.
  +-------------------+  +-------------------+
  | .  .-=#####=-.    |  |    .-=#####=-.  . |
  |   (###########) . |  | . (###########)   |
  |    /|(|/|\||)\    |  |    /(||/|\|)|\    |
  |   ' ( :/ | :\ '   |  |   ' /: | \: ) '   |
  |_.-~~~~~~~~~~~~-.__|  |__.-~~~~~~~~~~~~-._|
  +-------------------+  +-------------------+

Ada is in Harlan, with 10h46 of sleep to spend.
Ben is in Nolan, with 12h00 of sleep to spend.
Fuel: 331 L. Next grant: 78 of 25 points, with 4 nights to go.
Press Enter for today's forecasts, or type map last to see what happened.

Ada: stays in Harlan, and watches N2 through the long lens, 22:30-03:30. Sleep
     tomorrow: 11h46.
Ben: stays in Nolan, and rests, with no square to watch. Sleep tomorrow: 12h00.
This burns 0 L of fuel, and leaves 331 L.

If a forecast is right, the carrot sprites you'd catch (and why not the rest):
              Ada              Ben            Pairs
  Bureau  N1  all              none (asleep)  none
  Model   J3  65% (moonlight)  none (asleep)  none
  Hattie  M1  90% (asleep)     none (asleep)  none

Ada: stays in Harlan, and watches N2 through the long lens, 22:30-03:30. Sleep
     tomorrow: 11h46.
Ben: drives 169 km to Jasper, arriving at 18:53, and watches N2 through the long
     lens, 22:30-03:30. Sleep tomorrow: 11h07.
This burns 17 L of fuel, and leaves 314 L.

If a forecast is right, the carrot sprites you'd catch (and why not the rest):
              Ada              Ben                  Pairs
  Bureau  N1  all              all                  100% at 85 deg
  Model   J3  65% (moonlight)  none (out of frame)  none
  Hattie  M1  90% (asleep)     75% (out of frame)   75% at 79 deg

== Night 11, the morning log ==================================================
There was a strong storm at M3, 22:30-03:30, drifting E at 17 km/h.

  Time   Sprite  Over  Ada in Harlan  Ben in Jasper  Pair
  23:53  carrot  M2    CAPTURED       CAPTURED       95 deg, +4
  00:08  carrot  M3    CAPTURED       CAPTURED       97 deg, +4
  00:20  carrot  M2    CAPTURED       CAPTURED       93 deg, +4
  00:49  column  M3    CAPTURED       CAPTURED       99 deg, +2
  00:51  column  M3    CAPTURED       CAPTURED       98 deg, +2
  01:19  column  M2    CAPTURED       CAPTURED       93 deg, +2
  01:25  carrot  N3    CAPTURED       CAPTURED       104 deg, +4
  01:30  column  M3    CAPTURED       CAPTURED       97 deg, +2
  01:44  column  N2    CAPTURED       CAPTURED       96 deg, +2
  02:34  column  N2    CAPTURED       CAPTURED       97 deg, +2
  02:45  carrot  O2    CAPTURED       CAPTURED       96 deg, +4
  02:57  column  O3    CAPTURED       CAPTURED       108 deg, +2

12 flashes, 24 pictures, 12 pairs: 34 points.

The night's best pair: a carrot over M2, at 23:53.
  +-------------------+  +-------------------+
  |  .   \\|//  ,     |  |     ,  \\|//   .  |
  |       \#/  \|/    |  |    \|/  \#/       |
  |        #    !   . |  | .   !    #        |
  |       /|    '     |  |     '    |\       |
  |__.--~~~~~~~~-.____|  |____.-~~~~~~~~--.__|
  +-------------------+  +-------------------+

Ada is in Harlan, with 11h46 of sleep to spend.
Ben is in Jasper, with 11h07 of sleep to spend.
Fuel: 314 L. Next grant: 112 of 25 points, with 3 nights to go.
Press Enter for today's forecasts, or type map last to see what happened.

Ada: stays in Harlan, and watches P3 through the wide lens, 22:30-01:30. Sleep
     tomorrow: 12h00.
Ben: stays in Jasper, and rests, with no square to watch. Sleep tomorrow: 12h00.
This burns 0 L of fuel, and leaves 314 L.

If a forecast is right, the carrot sprites you'd catch (and why not the rest):
               Ada                  Ben            Pairs
  Bureau  S2   83% (asleep)         none (asleep)  none
  Bureau  T9   none (out of frame)  none (asleep)  none
  Model   N3   33% (moonlight)      none (asleep)  none
  Model   Q6   66% (asleep)         none (asleep)  none
  Model   R9   none (out of frame)  none (asleep)  none
  Hattie  R3   all                  none (asleep)  none
  Hattie  U13  none (out of frame)  none (asleep)  none

Ada: stays in Harlan, and watches P3 through the wide lens, 22:30-01:30. Sleep
     tomorrow: 12h00.
Ben: drives 169 km to Fossil, arriving at 18:53, and watches P4 through the wide
     lens, 22:30-01:30. Sleep tomorrow: 12h00.
This burns 17 L of fuel, and leaves 297 L.

If a forecast is right, the carrot sprites you'd catch (and why not the rest):
               Ada                  Ben                  Pairs
  Bureau  S2   83% (asleep)         25% (moonlight)      25% at 99 deg
  Bureau  T9   none (out of frame)  none (out of frame)  none
  Model   N3   33% (moonlight)      50% (asleep)         33% at 105 deg
  Model   Q6   66% (asleep)         66% (asleep)         66% at 159 deg
  Model   R9   none (out of frame)  none (out of frame)  none
  Hattie  R3   all                  41% (moonlight)      41% at 106 deg
  Hattie  U13  none (out of frame)  none (out of frame)  none

== Night 12, the morning log ==================================================
There was a weak storm at P3, 22:30-01:30, drifting SE at 13 km/h.
There was a weak storm at U9, 21:30-00:30, drifting SE at 13 km/h.

  Time   Sprite  Over  Ada in Harlan  Ben in Fossil  Pair
  22:14  carrot  U8    asleep         asleep
  22:30  wisp    U9    out of frame   out of frame
  23:22  carrot  P3    CAPTURED       CAPTURED       113 deg, +4
  23:45  wisp    U9    out of frame   out of frame
  00:29  column  Q3    CAPTURED       CAPTURED       114 deg, +2

5 flashes, 4 pictures, 2 pairs: 6 points.

The night's best pair: a carrot over P3, at 23:22.
  +-------------------+  +-------------------+
  |  .   \\|//  ,     |  |     ,  \\|//   .  |
  |       \#/  \|/    |  |    \|/  \#/       |
  |        #    !   . |  | .   !    #        |
  |       /|    '     |  |     '    |\       |
  |__.--~~~~~~~~-.____|  |____.-~~~~~~~~--.__|
  +-------------------+  +-------------------+

Ada is in Harlan, with 12h00 of sleep to spend.
Ben is in Fossil, with 12h00 of sleep to spend.
Fuel: 297 L. Next grant: 118 of 25 points, with 2 nights to go.
Press Enter for today's forecasts, or type map last to see what happened.

== Night 13, the morning log ==================================================
No storm formed, and there were only stars.

Ada is in Harlan, with 12h00 of sleep to spend.
Ben is in Fossil, with 12h00 of sleep to spend.
Fuel: 297 L. Next grant: 118 of 25 points, with 1 night to go.
Press Enter for today's forecasts, or type map last to see what happened.

Ada: stays in Harlan, and watches W11 through the wide lens, 21:30-00:30. Sleep
     tomorrow: 12h00.
Ben: stays in Fossil, and rests, with no square to watch. Sleep tomorrow: 12h00.
This burns 0 L of fuel, and leaves 297 L.

If a forecast is right, the carrot sprites you'd catch (and why not the rest):
               Ada                  Ben            Pairs
  Bureau  V9   none (too close)     none (asleep)  none
  Model   T10  none (out of frame)  none (asleep)  none
  Hattie  U10  60% (asleep)         none (asleep)  none

Ada: stays in Harlan, and watches W11 through the wide lens, 21:30-00:30. Sleep
     tomorrow: 12h00.
Ben: drives 169 km to Kiowa, arriving at 18:53, and watches V11 through the long
     lens, 21:30-00:30. Sleep tomorrow: 12h00.
This burns 17 L of fuel, and leaves 280 L.

If a forecast is right, the carrot sprites you'd catch (and why not the rest):
               Ada                  Ben                  Pairs
  Bureau  V9   none (too close)     none (out of frame)  none
  Model   T10  none (out of frame)  25% (too close)      none
  Hattie  U10  60% (asleep)         80% (asleep)         60% at 87 deg

== Night 14, the morning log ==================================================
There was a weak storm at V10, 21:30-00:30, drifting E at 23 km/h.

  Time   Sprite  Over  Ada in Harlan  Ben in Kiowa  Pair
  21:54  column  U10   CAPTURED       CAPTURED      89 deg, +2
  22:01  wisp    V10   CAPTURED       CAPTURED      80 deg, +2
  22:26  column  V11   CAPTURED       CAPTURED      71 deg, +2
  22:38  carrot  V10   too close      CAPTURED
  00:28  column  W10   CAPTURED       CAPTURED      63 deg, +2

5 flashes, 9 pictures, 4 pairs: 8 points.

The night's best pair: a column over U10, at 21:54.
  +-------------------+  +-------------------+
  |     .  |   .    . |  | .    .   |  .     |
  |     |  |  ||      |  |      ||  |  |     |
  | .   |  !  |!      |  |      !|  !  |   . |
  |     '  :  '       |  |       '  :  '     |
  |___.--~~~~~~-._____|  |_____.-~~~~~~--.___|
  +-------------------+  +-------------------+

WEEK 2 REVIEW: 126 points, of 25 needed. The next grant is yours: 276 L of fuel.

Ada is in Harlan, with 12h00 of sleep to spend.
Ben is in Kiowa, with 12h00 of sleep to spend.
Fuel: 556 L. Next grant: 0 of 35 points, with 7 nights to go.
Press Enter for today's forecasts, or type map last to see what happened.

Ada: drives 200 km to Dunning, arriving at 19:14, and watches S6 through the
     wide lens, 21:30-00:30. Sleep tomorrow: 12h00.
Ben: stays in Kiowa, and rests, with no square to watch. Sleep tomorrow: 12h00.
This burns 20 L of fuel, and leaves 536 L.

If a forecast is right, the carrot sprites you'd catch (and why not the rest):
               Ada                  Ben            Pairs
  Bureau  R15  none (behind cloud)  none (asleep)  none
  Bureau  T5   all                  none (asleep)  none
  Model   O14  none (behind cloud)  none (asleep)  none
  Model   P5   83% (asleep)         none (asleep)  none
  Hattie  P14  none (behind cloud)  none (asleep)  none
  Hattie  S6   83% (asleep)         none (asleep)  none

Ada: drives 200 km to Dunning, arriving at 19:14, and watches S6 through the
     wide lens, 21:30-00:30. Sleep tomorrow: 12h00.
Ben: stays in Kiowa, and watches S5 through the long lens, 21:30-00:30. Sleep
     tomorrow: 12h00.
This burns 20 L of fuel, and leaves 536 L.

If a forecast is right, the carrot sprites you'd catch (and why not the rest):
               Ada                  Ben                  Pairs
  Bureau  R15  none (behind cloud)  none (out of frame)  none
  Bureau  T5   all                  all                  100% at 177 deg
  Model   O14  none (behind cloud)  none (out of frame)  none
  Model   P5   83% (asleep)         none (out of frame)  none
  Hattie  P14  none (behind cloud)  none (out of frame)  none
  Hattie  S6   83% (asleep)         83% (asleep)         83% at 158 deg

== Night 15, the morning log ==================================================
There was a severe storm at S5, 21:30-00:30, drifting SE at 12 km/h.
There was a weak storm at Q15, 22:30-02:30, drifting SE at 12 km/h.

  Time   Sprite     Over  Ada in Dunning  Ben in Kiowa  Pair
  22:21  carrot     S5    CAPTURED        CAPTURED      171 deg, +4
  22:41  jellyfish  R5    CAPTURED        CAPTURED      165 deg, +8
  22:46  carrot     S5    CAPTURED        CAPTURED      173 deg, +4
  23:01  wisp       S5    CAPTURED        CAPTURED      179 deg, +2
  23:05  carrot     S5    CAPTURED        CAPTURED      168 deg, +4
  23:16  carrot     T5    CAPTURED        CAPTURED      171 deg, +4
  23:31  wisp       S6    CAPTURED        CAPTURED      167 deg, +2
  23:37  column     S5    CAPTURED        CAPTURED      177 deg, +2
  23:41  wisp       S5    CAPTURED        CAPTURED      170 deg, +2
  23:49  wisp       S5    CAPTURED        CAPTURED      170 deg, +2
  23:54  column     T5    CAPTURED        CAPTURED      167 deg, +2
  01:19  column     Q15   asleep          asleep
  01:41  column     Q14   asleep          asleep
  01:48  column     Q15   asleep          asleep
  01:57  column     Q14   asleep          asleep

15 flashes, 22 pictures, 11 pairs: 36 points.

The night's best pair: a jellyfish over R5, at 22:41.
  +-------------------+  +-------------------+
  | .  .-=#####=-.    |  |    .-=#####=-.  . |
  |   (###########) . |  | . (###########)   |
  |    /|(|/|\||)\    |  |    /(||/|\|)|\    |
  |   ' ( :/ | :\ '   |  |   ' /: | \: ) '   |
  |_.-~~~~~~~~~~~~-.__|  |__.-~~~~~~~~~~~~-._|
  +-------------------+  +-------------------+

Ada is in Dunning, with 12h00 of sleep to spend.
Ben is in Kiowa, with 12h00 of sleep to spend.
Fuel: 536 L. Next grant: 36 of 35 points, with 6 nights to go.
Press Enter for today's forecasts, or type map last to see what happened.

Ada: stays in Dunning, and watches O8 through the long lens, 22:30-02:30. Sleep
     tomorrow: 12h00.
Ben: stays in Kiowa, and rests, with no square to watch. Sleep tomorrow: 12h00.
This burns 0 L of fuel, and leaves 536 L.

If a forecast is right, the carrot sprites you'd catch (and why not the rest):
              Ada                  Ben            Pairs
  Bureau  Q3  none (out of frame)  none (asleep)  none
  Model   M5  none (out of frame)  none (asleep)  none
  Hattie  P9  all                  none (asleep)  none

Ada: stays in Dunning, and watches O8 through the long lens, 22:30-02:30. Sleep
     tomorrow: 12h00.
Ben: drives 169 km to Fossil, arriving at 18:53, and watches O6 through the wide
     lens, 22:30-02:30. Sleep tomorrow: 12h00.
This burns 17 L of fuel, and leaves 519 L.

If a forecast is right, the carrot sprites you'd catch (and why not the rest):
              Ada                  Ben                     Pairs
  Bureau  Q3  none (out of frame)  none (behind cloud)     none
  Model   M5  none (out of frame)  none (under the storm)  none
  Hattie  P9  all                  50% (out of frame)      50% at 104 deg

== Night 16, the morning log ==================================================
There was a strong storm at P6, 22:30-02:30, drifting E at 28 km/h.

  Time   Sprite     Over  Ada in Dunning  Ben in Fossil  Pair
  23:14  wisp       O7    CAPTURED        CAPTURED       137 deg, +2
  00:25  column     O7    CAPTURED        CAPTURED       125 deg, +2
  00:27  wisp       O6    CAPTURED        CAPTURED       157 deg, +2
  00:42  wisp       Q6    CAPTURED        CAPTURED       141 deg, +2
  01:07  wisp       P6    CAPTURED        CAPTURED       144 deg, +2
  01:50  carrot     P6    CAPTURED        CAPTURED       149 deg, +4
  02:00  jellyfish  Q6    CAPTURED        CAPTURED       143 deg, +8
  02:00  carrot     Q6    CAPTURED        CAPTURED       148 deg, +4
  02:00  column     Q6    CAPTURED        CAPTURED       137 deg, +2
  02:02  carrot     Q6    CAPTURED        CAPTURED       142 deg, +4

10 flashes, 20 pictures, 10 pairs: 32 points.

The night's best pair: a jellyfish over Q6, at 02:00.
  +-------------------+  +-------------------+
  | .  .-=#####=-.    |  |    .-=#####=-.  . |
  |   (###########) . |  | . (###########)   |
  |    /|(|/|\||)\    |  |    /(||/|\|)|\    |
  |   ' ( :/ | :\ '   |  |   ' /: | \: ) '   |
  |_.-~~~~~~~~~~~~-.__|  |__.-~~~~~~~~~~~~-._|
  +-------------------+  +-------------------+

Ada is in Dunning, with 12h00 of sleep to spend.
Ben is in Fossil, with 12h00 of sleep to spend.
Fuel: 519 L. Next grant: 68 of 35 points, with 5 nights to go.
Press Enter for today's forecasts, or type map last to see what happened.

Ada: drives 226 km to Garnet, arriving at 19:31, and watches M12 through the
     long lens, 23:00-04:00. Sleep tomorrow: 10h29.
Ben: stays in Fossil, and rests, with no square to watch. Sleep tomorrow: 12h00.
This burns 23 L of fuel, and leaves 496 L.

If a forecast is right, the carrot sprites you'd catch (and why not the rest):
               Ada                  Ben            Pairs
  Bureau  O10  90% (out of frame)   none (asleep)  none
  Bureau  S1   none (out of frame)  none (asleep)  none
  Model   K10  5% (out of frame)    none (asleep)  none
  Model   N2   none (out of frame)  none (asleep)  none
  Model   R3   none (out of frame)  none (asleep)  none
  Hattie  Q10  none (out of frame)  none (asleep)  none

Ada: drives 226 km to Garnet, arriving at 19:31, and watches M12 through the
     long lens, 23:00-04:00. Sleep tomorrow: 10h29.
Ben: stays in Fossil, and watches O12 through the long lens, 23:00-04:00. Sleep
     tomorrow: 12h00.
This burns 23 L of fuel, and leaves 496 L.

If a forecast is right, the carrot sprites you'd catch (and why not the rest):
               Ada                  Ben                  Pairs
  Bureau  O10  90% (out of frame)   80% (too close)      75% at 69 deg
  Bureau  S1   none (out of frame)  none (out of frame)  none
  Model   K10  5% (out of frame)    none (out of frame)  none
  Model   N2   none (out of frame)  none (out of frame)  none
  Model   R3   none (out of frame)  none (out of frame)  none
  Hattie  Q10  none (out of frame)  none (out of frame)  none

== Night 17, the morning log ==================================================
There was a strong storm at N11, 23:00-04:00, drifting E at 17 km/h.
There was a weak storm at P2, 22:30-03:30, drifting E at 17 km/h.

  Time   Sprite     Over  Ada in Garnet  Ben in Fossil  Pair
  22:31  column     O2    asleep         asleep
  22:45  column     O2    asleep         asleep
  23:13  column     M11   CAPTURED       CAPTURED       58 deg, +1
  23:51  carrot     M11   CAPTURED       CAPTURED       62 deg, +4
  00:08  column     M11   CAPTURED       CAPTURED       62 deg, +2
  00:46  column     P2    out of frame   out of frame
  00:48  column     P2    out of frame   out of frame
  01:33  column     N11   CAPTURED       CAPTURED       65 deg, +2
  02:02  column     Q2    out of frame   out of frame
  02:11  jellyfish  N11   CAPTURED       CAPTURED       60 deg, +8
  02:14  column     N11   CAPTURED       CAPTURED       60 deg, +2
  02:15  column     N10   CAPTURED       CAPTURED       69 deg, +2
  02:26  column     P2    out of frame   out of frame
  03:01  wisp       O11   CAPTURED       CAPTURED       61 deg, +2
  03:19  carrot     O11   CAPTURED       CAPTURED       62 deg, +4
  03:25  column     Q2    out of frame   out of frame
  03:30  wisp       O11   CAPTURED       CAPTURED       61 deg, +2
  03:31  column     O11   CAPTURED       CAPTURED       61 deg, +2

18 flashes, 22 pictures, 11 pairs: 31 points.

The night's best pair: a jellyfish over N11, at 02:11.
  +-------------------+  +-------------------+
  | .  .-=#####=-.    |  |    .-=#####=-.  . |
  |   (###########) . |  | . (###########)   |
  |    /|(|/|\||)\    |  |    /(||/|\|)|\    |
  |   ' ( :/ | :\ '   |  |   ' /: | \: ) '   |
  |_.-~~~~~~~~~~~~-.__|  |__.-~~~~~~~~~~~~-._|
  +-------------------+  +-------------------+

Ada is in Garnet, with 10h29 of sleep to spend.
Ben is in Fossil, with 12h00 of sleep to spend.
Fuel: 496 L. Next grant: 99 of 35 points, with 4 nights to go.
Press Enter for today's forecasts, or type map last to see what happened.

== Night 18, the morning log ==================================================
There was a weak storm at O14, 22:30-03:30, drifting E at 14 km/h.

  Time   Sprite  Over  Ada in Garnet  Ben in Fossil  Pair
  23:49  wisp    O14   asleep         asleep
  00:28  wisp    O13   asleep         asleep
  01:52  wisp    O13   asleep         asleep
  02:54  column  P14   asleep         asleep

4 flashes, 0 pictures, 0 pairs: 0 points.

Ada is in Garnet, with 12h00 of sleep to spend.
Ben is in Fossil, with 12h00 of sleep to spend.
Fuel: 496 L. Next grant: 99 of 35 points, with 3 nights to go.
Press Enter for today's forecasts, or type map last to see what happened.

== Night 19, the morning log ==================================================
No storm formed, and there were only stars.

Ada is in Garnet, with 12h00 of sleep to spend.
Ben is in Fossil, with 12h00 of sleep to spend.
Fuel: 496 L. Next grant: 99 of 35 points, with 2 nights to go.
Press Enter for today's forecasts, or type map last to see what happened.

Ada: drives 169 km to Kiowa, arriving at 18:53, and watches N14 through the wide
     lens, 23:00-03:00. Sleep tomorrow: 12h00.
Ben: stays in Fossil, and rests, with no square to watch. Sleep tomorrow: 12h00.
This burns 17 L of fuel, and leaves 479 L.

If a forecast is right, the carrot sprites you'd catch (and why not the rest):
               Ada                 Ben            Pairs
  Bureau  P14  93% (out of frame)  none (asleep)  none
  Model   L13  68% (asleep)        none (asleep)  none
  Hattie  P15  87% (asleep)        none (asleep)  none

Ada: drives 169 km to Kiowa, arriving at 18:53, and watches N14 through the wide
     lens, 23:00-03:00. Sleep tomorrow: 12h00.
Ben: drives 169 km to Jasper, arriving at 18:53, and watches P13 through the
     long lens, 23:00-03:00. Sleep tomorrow: 12h00.
This burns 34 L of fuel, and leaves 462 L.

If a forecast is right, the carrot sprites you'd catch (and why not the rest):
               Ada                 Ben                 Pairs
  Bureau  P14  93% (out of frame)  all                 93% at 49 deg
  Model   L13  68% (asleep)        31% (out of frame)  31% at 77 deg
  Hattie  P15  87% (asleep)        87% (asleep)        87% at 42 deg

== Night 20, the morning log ==================================================
There was a strong storm at O13, 23:00-03:00, drifting E at 23 km/h.

  Time   Sprite  Over  Ada in Kiowa  Ben in Jasper  Pair
  23:11  column  N13   CAPTURED      CAPTURED       60 deg, +2
  23:19  column  N13   CAPTURED      CAPTURED       61 deg, +2
  23:48  column  N13   CAPTURED      CAPTURED       70 deg, +2
  00:10  carrot  O13   CAPTURED      CAPTURED       59 deg, +2
  01:11  column  O13   CAPTURED      CAPTURED       55 deg, +1
  01:42  carrot  O13   CAPTURED      CAPTURED       53 deg, +2
  02:22  carrot  O13   CAPTURED      CAPTURED       55 deg, +2
  02:28  carrot  O12   CAPTURED      CAPTURED       61 deg, +4

8 flashes, 16 pictures, 8 pairs: 17 points.

The night's best pair: a carrot over O12, at 02:28.
  +-------------------+  +-------------------+
  |  .   \\|//  ,     |  |     ,  \\|//   .  |
  |       \#/  \|/    |  |    \|/  \#/       |
  |        #    !   . |  | .   !    #        |
  |       /|    '     |  |     '    |\       |
  |__.--~~~~~~~~-.____|  |____.-~~~~~~~~--.__|
  +-------------------+  +-------------------+

Ada is in Kiowa, with 12h00 of sleep to spend.
Ben is in Jasper, with 12h00 of sleep to spend.
Fuel: 462 L. Next grant: 116 of 35 points, with 1 night to go.
Press Enter for today's forecasts, or type map last to see what happened.

Ada: drives 169 km to Fossil, arriving at 18:53, and watches L10 through the
     wide lens, 22:00-02:00. Sleep tomorrow: 12h00.
Ben: stays in Jasper, and rests, with no square to watch. Sleep tomorrow: 12h00.
This burns 17 L of fuel, and leaves 445 L.

If a forecast is right, the carrot sprites you'd catch (and why not the rest):
               Ada                  Ben            Pairs
  Bureau  K14  16% (asleep)         none (asleep)  none
  Bureau  M10  87% (asleep)         none (asleep)  none
  Bureau  T6   none (out of frame)  none (asleep)  none
  Hattie  J11  all                  none (asleep)  none
  Hattie  Q9   none (out of frame)  none (asleep)  none

Ada: drives 169 km to Fossil, arriving at 18:53, and watches L10 through the
     wide lens, 22:00-02:00. Sleep tomorrow: 12h00.
Ben: stays in Jasper, and watches M10 through the wide lens, 22:00-02:00. Sleep
     tomorrow: 12h00.
This burns 17 L of fuel, and leaves 445 L.

If a forecast is right, the carrot sprites you'd catch (and why not the rest):
               Ada                  Ben                  Pairs
  Bureau  K14  16% (asleep)         none (asleep)        none
  Bureau  M10  87% (asleep)         87% (asleep)         87% at 62 deg
  Bureau  T6   none (out of frame)  none (out of frame)  none
  Hattie  J11  all                  none (out of frame)  none
  Hattie  Q9   none (out of frame)  all                  none

== Night 21, the morning log ==================================================
There was a weak storm at L9, 22:00-02:00, drifting SE at 17 km/h.
There was a weak storm at S7, 22:30-01:30, drifting SE at 17 km/h.

  Time   Sprite     Over  Ada in Fossil  Ben in Jasper  Pair
  22:02  column     L9    CAPTURED       too close
  22:10  jellyfish  L9    CAPTURED       CAPTURED       84 deg, +8
  22:33  carrot     S7    out of frame   behind cloud
  22:53  column     S7    out of frame   behind cloud
  23:06  column     L9    CAPTURED       CAPTURED       80 deg, +2
  23:32  carrot     S7    out of frame   behind cloud
  00:57  wisp       M9    CAPTURED       CAPTURED       66 deg, +2
  01:04  wisp       M10   CAPTURED       CAPTURED       69 deg, +2

8 flashes, 9 pictures, 4 pairs: 14 points.

The night's best pair: a jellyfish over L9, at 22:10.
  +-------------------+  +-------------------+
  | .  .-=#####=-.    |  |    .-=#####=-.  . |
  |   (###########) . |  | . (###########)   |
  |    /|(|/|\||)\    |  |    /(||/|\|)|\    |
  |   ' ( :/ | :\ '   |  |   ' /: | \: ) '   |
  |_.-~~~~~~~~~~~~-.__|  |__.-~~~~~~~~~~~~-._|
  +-------------------+  +-------------------+

WEEK 3 REVIEW: 130 points, of 35 needed. The next grant is yours: 280 L of fuel.

Ada is in Fossil, with 12h00 of sleep to spend.
Ben is in Jasper, with 12h00 of sleep to spend.
Fuel: 725 L. Next grant: 0 of 45 points, with 7 nights to go.
Press Enter for today's forecasts, or type map last to see what happened.

== Night 22, the morning log ==================================================
No storm formed, and there were only stars.

Ada is in Fossil, with 12h00 of sleep to spend.
Ben is in Jasper, with 12h00 of sleep to spend.
Fuel: 725 L. Next grant: 0 of 45 points, with 6 nights to go.
Press Enter for today's forecasts, or type map last to see what happened.

Ada: drives 169 km to Cutbank, arriving at 18:53, and watches Q8 through the
     wide lens, 23:30-04:30. Sleep tomorrow: 11h07.
Ben: stays in Jasper, and rests, with no square to watch. Sleep tomorrow: 12h00.
This burns 17 L of fuel, and leaves 708 L.

If a forecast is right, the carrot sprites you'd catch (and why not the rest):
               Ada                  Ben            Pairs
  Bureau  H4   none (out of frame)  none (asleep)  none
  Bureau  R7   90% (behind cloud)   none (asleep)  none
  Model   E14  none (out of frame)  none (asleep)  none
  Model   G3   none (out of frame)  none (asleep)  none
  Model   O9   60% (out of frame)   none (asleep)  none
  Hattie  J7   none (out of frame)  none (asleep)  none
  Hattie  S10  90% (asleep)         none (asleep)  none

Ada: drives 169 km to Cutbank, arriving at 18:53, and watches Q8 through the
     wide lens, 23:30-04:30. Sleep tomorrow: 11h07.
Ben: stays in Jasper, and watches R8 through the long lens, 23:30-04:30. Sleep
     tomorrow: 12h00.
This burns 17 L of fuel, and leaves 708 L.

If a forecast is right, the carrot sprites you'd catch (and why not the rest):
               Ada                  Ben                  Pairs
  Bureau  H4   none (out of frame)  none (out of frame)  none
  Bureau  R7   90% (behind cloud)   all                  90% at 68 deg
  Model   E14  none (out of frame)  none (out of frame)  none
  Model   G3   none (out of frame)  none (out of frame)  none
  Model   O9   60% (out of frame)   85% (asleep)         60% at 91 deg
  Hattie  J7   none (out of frame)  none (out of frame)  none
  Hattie  S10  90% (asleep)         60% (out of frame)   60% at 54 deg

== Night 23, the morning log ==================================================
There was a severe storm at Q8, 23:30-04:30, drifting SE at 26 km/h.
There was a weak storm at I3, 23:30-04:30, drifting SE at 26 km/h.

  Time   Sprite     Over  Ada in Cutbank  Ben in Jasper  Pair
  23:47  wisp       H2    out of frame    out of frame
  00:11  wisp       P8    CAPTURED        CAPTURED       82 deg, +2
  00:17  jellyfish  P8    CAPTURED        CAPTURED       86 deg, +8
  00:54  column     Q8    CAPTURED        CAPTURED       79 deg, +2
  01:45  column     R9    CAPTURED        CAPTURED       68 deg, +2
  01:46  column     I4    out of frame    out of frame
  02:25  carrot     R9    CAPTURED        CAPTURED       64 deg, +4
  02:49  wisp       R8    CAPTURED        CAPTURED       68 deg, +2
  02:50  wisp       J3    out of frame    out of frame
  02:53  jellyfish  R9    CAPTURED        CAPTURED       67 deg, +8
  03:01  jellyfish  R9    CAPTURED        CAPTURED       66 deg, +8
  03:10  column     R9    CAPTURED        CAPTURED       65 deg, +2
  03:11  wisp       Q9    too far         CAPTURED
  03:12  carrot     R8    CAPTURED        CAPTURED       65 deg, +4
  03:15  column     J3    out of frame    out of frame
  03:41  carrot     R8    CAPTURED        CAPTURED       61 deg, +4
  03:47  column     K4    out of frame    out of frame
  03:50  column     R9    CAPTURED        CAPTURED       61 deg, +2
  04:21  carrot     S9    CAPTURED        CAPTURED       56 deg, +2
  04:27  carrot     R9    CAPTURED        CAPTURED       68 deg, +4
  04:28  column     S9    CAPTURED        CAPTURED       57 deg, +1

21 flashes, 31 pictures, 15 pairs: 55 points.

The night's best pair: a jellyfish over P8, at 00:17.
  +-------------------+  +-------------------+
  | .  .-=#####=-.    |  |    .-=#####=-.  . |
  |   (###########) . |  | . (###########)   |
  |    /|(|/|\||)\    |  |    /(||/|\|)|\    |
  |   ' ( :/ | :\ '   |  |   ' /: | \: ) '   |
  |_.-~~~~~~~~~~~~-.__|  |__.-~~~~~~~~~~~~-._|
  +-------------------+  +-------------------+

Ada is in Cutbank, with 11h07 of sleep to spend.
Ben is in Jasper, with 12h00 of sleep to spend.
Fuel: 708 L. Next grant: 55 of 45 points, with 5 nights to go.
Press Enter for today's forecasts, or type map last to see what happened.

Ada: stays in Cutbank, and watches U9 through the long lens, 23:30-04:30. Sleep
     tomorrow: 12h00.
Ben: stays in Jasper, and rests, with no square to watch. Sleep tomorrow: 12h00.
This burns 0 L of fuel, and leaves 708 L.

If a forecast is right, the carrot sprites you'd catch (and why not the rest):
               Ada            Ben            Pairs
  Bureau  U8   90% (asleep)   none (asleep)  none
  Model   J11  none (asleep)  none (asleep)  none
  Model   S9   55% (asleep)   none (asleep)  none
  Hattie  W9   88% (asleep)   none (asleep)  none

Ada: stays in Cutbank, and watches U9 through the long lens, 23:30-04:30. Sleep
     tomorrow: 12h00.
Ben: drives 169 km to Nolan, arriving at 18:53, and watches U9 through the long
     lens, 23:30-04:30. Sleep tomorrow: 11h07.
This burns 17 L of fuel, and leaves 691 L.

If a forecast is right, the carrot sprites you'd catch (and why not the rest):
               Ada            Ben                    Pairs
  Bureau  U8   90% (asleep)   90% (asleep)           90% at 67 deg
  Model   J11  none (asleep)  none (asleep)          none
  Model   S9   55% (asleep)   25% (under the storm)  10% at 85 deg
  Hattie  W9   88% (asleep)   88% (asleep)           88% at 53 deg

== Night 24, the morning log ==================================================
There was a strong storm at U9, 23:30-04:30, drifting E at 27 km/h.

  Time   Sprite  Over  Ada in Cutbank  Ben in Nolan  Pair
  23:31  carrot  S9    CAPTURED        CAPTURED      78 deg, +4
  00:04  column  S9    CAPTURED        CAPTURED      77 deg, +2
  00:35  wisp    U10   CAPTURED        CAPTURED      66 deg, +2
  00:35  column  T9    CAPTURED        CAPTURED      68 deg, +2
  00:51  column  T10   CAPTURED        CAPTURED      68 deg, +2
  02:00  column  U9    CAPTURED        CAPTURED      63 deg, +2
  02:01  wisp    U10   CAPTURED        too far
  02:03  column  U9    CAPTURED        CAPTURED      61 deg, +2
  02:17  column  U10   CAPTURED        CAPTURED      60 deg, +2
  03:02  carrot  U10   CAPTURED        CAPTURED      63 deg, +4
  03:07  carrot  V10   CAPTURED        CAPTURED      57 deg, +2
  04:14  carrot  V9    CAPTURED        CAPTURED      55 deg, +2

12 flashes, 23 pictures, 11 pairs: 26 points.

The night's best pair: a carrot over S9, at 23:31.
  +-------------------+  +-------------------+
  |  .   \\|//  ,     |  |     ,  \\|//   .  |
  |       \#/  \|/    |  |    \|/  \#/       |
  |        #    !   . |  | .   !    #        |
  |       /|    '     |  |     '    |\       |
  |__.--~~~~~~~~-.____|  |____.-~~~~~~~~--.__|
  +-------------------+  +-------------------+

Ada is in Cutbank, with 12h00 of sleep to spend.
Ben is in Nolan, with 11h07 of sleep to spend.
Fuel: 691 L. Next grant: 81 of 45 points, with 4 nights to go.
Press Enter for today's forecasts, or type map last to see what happened.

Ada: stays in Cutbank, and watches R4 through the wide lens, 23:30-02:30. Sleep
     tomorrow: 12h00.
Ben: stays in Nolan, and rests, with no square to watch. Sleep tomorrow: 12h00.
This burns 0 L of fuel, and leaves 691 L.

If a forecast is right, the carrot sprites you'd catch (and why not the rest):
               Ada                     Ben            Pairs
  Bureau  Q2   none (out of frame)     none (asleep)  none
  Bureau  R12  none (out of frame)     none (asleep)  none
  Model   O4   none (under the storm)  none (asleep)  none
  Model   Q13  none (asleep)           none (asleep)  none
  Hattie  R3   83% (asleep)            none (asleep)  none
  Hattie  S12  none (out of frame)     none (asleep)  none

Ada: stays in Cutbank, and watches R4 through the wide lens, 23:30-02:30. Sleep
     tomorrow: 12h00.
Ben: stays in Nolan, and watches Q3 through the long lens, 23:30-02:30. Sleep
     tomorrow: 12h00.
This burns 0 L of fuel, and leaves 691 L.

If a forecast is right, the carrot sprites you'd catch (and why not the rest):
               Ada                     Ben                  Pairs
  Bureau  Q2   none (out of frame)     all                  none
  Bureau  R12  none (out of frame)     none (out of frame)  none
  Model   O4   none (under the storm)  none (behind hills)  none
  Model   Q13  none (asleep)           none (out of frame)  none
  Hattie  R3   83% (asleep)            83% (asleep)         83% at 53 deg
  Hattie  S12  none (out of frame)     none (out of frame)  none

== Night 25, the morning log ==================================================
There was a strong storm at Q4, 23:30-02:30, drifting NE at 18 km/h.
There was a weak storm at T13, 22:30-03:30, drifting NE at 18 km/h.

  Time   Sprite     Over  Ada in Cutbank  Ben in Nolan  Pair
  23:41  carrot     S14   out of frame    out of frame
  00:02  wisp       S14   out of frame    out of frame
  00:42  column     R4    too close       CAPTURED
  00:51  column     Q4    too close       CAPTURED
  01:00  wisp       R4    too close       too far
  01:02  jellyfish  Q5    CAPTURED        CAPTURED      88 deg, +8
  01:26  column     R4    CAPTURED        CAPTURED      67 deg, +2
  01:28  column     Q4    too close       CAPTURED
  01:40  wisp       R4    too close       too far
  01:55  column     R4    CAPTURED        CAPTURED      63 deg, +2
  02:50  wisp       T13   asleep          asleep
  02:59  column     T12   asleep          asleep

12 flashes, 9 pictures, 3 pairs: 12 points.

The night's best pair: a jellyfish over Q5, at 01:02.
  +-------------------+  +-------------------+
  | .  .-=#####=-.    |  |    .-=#####=-.  . |
  |   (###########) . |  | . (###########)   |
  |    /|(|/|\||)\    |  |    /(||/|\|)|\    |
  |   ' ( :/ | :\ '   |  |   ' /: | \: ) '   |
  |_.-~~~~~~~~~~~~-.__|  |__.-~~~~~~~~~~~~-._|
  +-------------------+  +-------------------+

Ada is in Cutbank, with 12h00 of sleep to spend.
Ben is in Nolan, with 12h00 of sleep to spend.
Fuel: 691 L. Next grant: 93 of 45 points, with 3 nights to go.
Press Enter for today's forecasts, or type map last to see what happened.

Ada: stays in Cutbank, and watches R10 through the wide lens, 23:00-04:00. Sleep
     tomorrow: 12h00.
Ben: stays in Nolan, and rests, with no square to watch. Sleep tomorrow: 12h00.
This burns 0 L of fuel, and leaves 691 L.

If a forecast is right, the carrot sprites you'd catch (and why not the rest):
              Ada                 Ben            Pairs
  Model   O8  50% (out of frame)  none (asleep)  none
  Hattie  Q9  all                 none (asleep)  none

Ada: stays in Cutbank, and watches R10 through the wide lens, 23:00-04:00. Sleep
     tomorrow: 12h00.
Ben: stays in Nolan, and watches R8 through the wide lens, 23:00-04:00. Sleep
     tomorrow: 12h00.
This burns 0 L of fuel, and leaves 691 L.

If a forecast is right, the carrot sprites you'd catch (and why not the rest):
              Ada                 Ben           Pairs
  Model   O8  50% (out of frame)  77% (asleep)  50% at 151 deg
  Hattie  Q9  all                 all           100% at 100 deg

== Night 26, the morning log ==================================================
There was a weak storm at Q8, 23:00-04:00, drifting SE at 10 km/h.

  Time   Sprite  Over  Ada in Cutbank  Ben in Nolan  Pair
  23:06  carrot  Q9    CAPTURED        CAPTURED      102 deg, +4
  00:06  carrot  Q9    CAPTURED        CAPTURED      101 deg, +4
  00:58  carrot  Q8    CAPTURED        CAPTURED      102 deg, +4
  01:50  column  R9    CAPTURED        CAPTURED      93 deg, +2

4 flashes, 8 pictures, 4 pairs: 14 points.

The night's best pair: a carrot over Q9, at 23:06.
  +-------------------+  +-------------------+
  |  .   \\|//  ,     |  |     ,  \\|//   .  |
  |       \#/  \|/    |  |    \|/  \#/       |
  |        #    !   . |  | .   !    #        |
  |       /|    '     |  |     '    |\       |
  |__.--~~~~~~~~-.____|  |____.-~~~~~~~~--.__|
  +-------------------+  +-------------------+

Ada is in Cutbank, with 12h00 of sleep to spend.
Ben is in Nolan, with 12h00 of sleep to spend.
Fuel: 691 L. Next grant: 107 of 45 points, with 2 nights to go.
Press Enter for today's forecasts, or type map last to see what happened.

== Night 27, the morning log ==================================================
There was a weak storm at L8, 23:00-02:00, drifting E at 22 km/h.
There was a weak storm at T9 (Lamar), 22:30-01:30, drifting E at 22 km/h.

  Time   Sprite  Over  Ada in Cutbank  Ben in Nolan  Pair
  23:15  wisp    S9    asleep          asleep
  23:29  carrot  S8    asleep          asleep
  23:41  column  T9    asleep          asleep
  23:47  wisp    K9    asleep          asleep
  00:08  column  S9    asleep          asleep
  00:29  wisp    T9    asleep          asleep
  01:04  wisp    K7    asleep          asleep
  01:28  wisp    L8    asleep          asleep

8 flashes, 0 pictures, 0 pairs: 0 points.

Ada is in Cutbank, with 12h00 of sleep to spend.
Ben is in Nolan, with 12h00 of sleep to spend.
Fuel: 691 L. Next grant: 107 of 45 points, with 1 night to go.
Press Enter for today's forecasts, or type map last to see what happened.

Ada: stays in Cutbank, and watches I5 through the long lens, 23:30-04:30. Sleep
     tomorrow: 12h00.
Ben: stays in Nolan, and rests, with no square to watch. Sleep tomorrow: 12h00.
This burns 0 L of fuel, and leaves 691 L.

If a forecast is right, the carrot sprites you'd catch (and why not the rest):
              Ada           Ben            Pairs
  Bureau  I5  90% (asleep)  none (asleep)  none
  Model   F6  90% (asleep)  none (asleep)  none
  Hattie  H6  all           none (asleep)  none

Ada: stays in Cutbank, and watches I5 through the long lens, 23:30-04:30. Sleep
     tomorrow: 12h00.
Ben: stays in Nolan, and watches I7 through the long lens, 23:30-04:30. Sleep
     tomorrow: 12h00.
This burns 0 L of fuel, and leaves 691 L.

If a forecast is right, the carrot sprites you'd catch (and why not the rest):
              Ada           Ben                 Pairs
  Bureau  I5  90% (asleep)  50% (behind hills)  50% at 84 deg
  Model   F6  90% (asleep)  70% (out of frame)  70% at 63 deg
  Hattie  H6  all           all                 100% at 77 deg

== Night 28, the morning log ==================================================
There was a strong storm at H6, 23:30-04:30, drifting E at 17 km/h.

  Time   Sprite  Over  Ada in Cutbank  Ben in Nolan  Pair
  23:45  column  G7    CAPTURED        CAPTURED      73 deg, +2
  00:05  column  H6    CAPTURED        CAPTURED      77 deg, +2
  00:38  column  H6    CAPTURED        CAPTURED      79 deg, +2
  00:46  wisp    G6    CAPTURED        CAPTURED      71 deg, +2
  01:28  column  H6    CAPTURED        CAPTURED      79 deg, +2
  01:49  carrot  H6    CAPTURED        CAPTURED      76 deg, +4
  01:50  carrot  I6    CAPTURED        CAPTURED      94 deg, +4
  02:17  wisp    I7    CAPTURED        CAPTURED      88 deg, +2
  02:35  wisp    I7    CAPTURED        CAPTURED      91 deg, +2
  03:36  column  H6    CAPTURED        CAPTURED      83 deg, +2
  04:07  wisp    I7    out of frame    CAPTURED

11 flashes, 21 pictures, 10 pairs: 24 points.

The night's best pair: a carrot over H6, at 01:49.
  +-------------------+  +-------------------+
  |  .   \\|//  ,     |  |     ,  \\|//   .  |
  |       \#/  \|/    |  |    \|/  \#/       |
  |        #    !   . |  | .   !    #        |
  |       /|    '     |  |     '    |\       |
  |__.--~~~~~~~~-.____|  |____.-~~~~~~~~--.__|
  +-------------------+  +-------------------+

WEEK 4 REVIEW: 131 points, of 45 needed. The foundation will pay for another
summer.

== The end of the summer ======================================================
In 28 nights and 3,351 km: 254 flashes, 334 pictures, 155 pairs: 489 points.
The summer's best pair: a jellyfish over S8, at 00:41.
  +-------------------+  +-------------------+
  | .  .-=#####=-.    |  |    .-=#####=-.  . |
  |   (###########) . |  | . (###########)   |
  |    /|(|/|\||)\    |  |    /(||/|\|)|\    |
  |   ' ( :/ | :\ '   |  |   ' /: | \: ) '   |
  |_.-~~~~~~~~~~~~-.__|  |__.-~~~~~~~~~~~~-._|
  +-------------------+  +-------------------+
Your pairs make the cover of the journal. Ada and Ben sleep for a week.
To chase the same storms again, start with --seed 5.

