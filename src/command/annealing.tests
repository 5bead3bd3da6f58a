// Runs with no sheet. Each whole report follows the test that prints it.
import server/scenarios { CommandResult, run_command }
import ../main { with_tool }

test "a whole year's race shows its first page, here of a polar night" with scenarios {
  with_tool(() => {
    tromso = "--year 2024 --latitude 69.65 --longitude 18.96 --zone 1"
    expect run_command("{tromso} --moves 0 --worst 2")
      == CommandResult { stdout: whole_year_report }
  })
}

const whole_year_report = """
  THE MERIDIAN DRUM COMPUTER
    64 tracks of 64 words, and a revolution every 16ms
    Program: an almanac for 2024 at 69.65°N 18.96°E, GMT+1
    3,774 words, with 2,114 instructions and 20 indexed tables
    Profile: 1,198,213 visits to the drum, by 14,668 different steps

  ANNEALING
    temperature  moves kept  revolutions spent waiting
          naive              ████████████████████████████████████████ 634,484
    Tried 0 moves in 0.0 s. The best layout waits for 634,484 revolutions.

  THE ALMANAC
    January 2024
    Date         Dawn   Rise    Set   Dusk  Light  Moon tonight
    Mon  1 Jan  09:28  --:--  --:--  14:08  00:00  70% (####..) waning gibbous
    Tue  2 Jan  09:26  --:--  --:--  14:10  00:00  61% (####..) waning gibbous
    Wed  3 Jan  09:25  --:--  --:--  14:12  00:00  52% (###...) waning gibbous
    Thu  4 Jan  09:23  --:--  --:--  14:15  00:00  42% (###...) LAST QUARTER 04:32
    Fri  5 Jan  09:22  --:--  --:--  14:18  00:00  33% (##....) waning crescent
    Sat  6 Jan  09:20  --:--  --:--  14:20  00:00  24% (#.....) waning crescent
    Sun  7 Jan  09:18  --:--  --:--  14:23  00:00  15% (#.....) waning crescent
    Mon  8 Jan  09:16  --:--  --:--  14:26  00:00   8% (......) waning crescent
    Tue  9 Jan  09:14  --:--  --:--  14:29  00:00   3% (......) waning crescent
    Wed 10 Jan  09:11  --:--  --:--  14:32  00:00   0% (......) waning crescent
    Thu 11 Jan  09:09  --:--  --:--  14:35  00:00   0% (......) NEW MOON 13:00
    Fri 12 Jan  09:06  --:--  --:--  14:39  00:00   3% (......) waxing crescent
    Sat 13 Jan  09:04  --:--  --:--  14:42  00:00   9% (.....#) waxing crescent
    Sun 14 Jan  09:01  --:--  --:--  14:46  00:00  16% (.....#) waxing crescent
    Mon 15 Jan  08:59  11:45  12:03  14:49  00:18  26% (.....#) waxing crescent
    Tue 16 Jan  08:56  11:21  12:28  14:53  01:07  37% (....##) waxing crescent
    Wed 17 Jan  08:53  11:07  12:42  14:56  01:34  48% (...###) waxing crescent
    Thu 18 Jan  08:50  10:57  12:53  15:00  01:56  59% (...###) FIRST QUARTER 04:54
    Fri 19 Jan  08:47  10:48  13:02  15:03  02:14  69% (..####) waxing gibbous
    Sat 20 Jan  08:44  10:40  13:11  15:07  02:31  78% (.#####) waxing gibbous
    Sun 21 Jan  08:41  10:32  13:19  15:11  02:47  86% (.#####) waxing gibbous
    Mon 22 Jan  08:38  10:25  13:27  15:15  03:01  92% (######) waxing gibbous
    Tue 23 Jan  08:34  10:19  13:34  15:18  03:15  97% (######) waxing gibbous
    Wed 24 Jan  08:31  10:12  13:41  15:22  03:29  99% (######) waxing gibbous
    Thu 25 Jan  08:28  10:06  13:48  15:26  03:42 100% (######) FULL MOON 18:57
    Fri 26 Jan  08:24  10:00  13:54  15:30  03:54  99% (######) waning gibbous
    Sat 27 Jan  08:21  09:54  14:00  15:34  04:06  96% (######) waning gibbous
    Sun 28 Jan  08:17  09:48  14:07  15:38  04:18  91% (#####.) waning gibbous
    Mon 29 Jan  08:14  09:43  14:13  15:42  04:30  85% (#####.) waning gibbous
    Tue 30 Jan  08:10  09:37  14:18  15:45  04:41  77% (#####.) waning gibbous
    Wed 31 Jan  08:07  09:32  14:24  15:49  04:52  69% (####..) waning gibbous

    Both layouts printed the same 402 lines. To see the rest, add --full.

  THE RACE
    0:47:23  naive     ████████▊                               | 20 Mar
             annealed  ████████▊                               | 20 Mar

    1:34:47  naive     ████████████████████▉                   | 8 Jul
             annealed  ████████████████████▉                   | 8 Jul

    2:22:10  naive     ██████████████████████████████▊         | 6 Oct
             annealed  ██████████████████████████████▊         | 6 Oct

    3:09:34  naive     ████████████████████████████████████████| finished
             annealed  ████████████████████████████████████████| finished

    It's a dead heat.

  WHERE THE REVOLUTIONS WENT
    By cause                         naive  annealed  █ still spent  ░ recovered
      working                       76,425    76,425  █████▍
      waiting for an instruction   369,076   369,076  ██████████████████████████
      waiting for a constant        91,631    91,631  ██████▌
      waiting for a variable       165,494   165,494  ███████████▋
      waiting for a table entry      8,282     8,282  ▋
      in all                       710,908   710,908

    By routine                       naive  annealed  █ still spent  ░ recovered
      printing times                22,599    22,599  ███▎
      moon's orbit                 179,247   179,247  ██████████████████████████
      sun's orbit                  101,725   101,725  ██████████████▊
      moon's phase                  27,230    27,230  ████
      calendar                      10,062    10,062  █▌
      dawn                          92,975    92,975  █████████████▌
      sunrise                       90,436    90,436  █████████████▏
      sunset                        93,896    93,896  █████████████▋
      dusk                          92,738    92,738  █████████████▌
      in all                       710,908   710,908

    Each wait             naive                      annealed
      none                  1% ▎                       1% ▎
      under 1/8 turn       10% ██▎                    10% ██▎
      1/8 to 1/2 turn      34% ███████▎               34% ███████▎
      1/2 to 7/8 turn      35% ███████▎               35% ███████▎
      only just missed     19% ████                   19% ████

  THE COSTLIEST WAITS
    word place   visits   waited  contents
    2554 39:58 ;  11676   356952  variable 0
    2550 39:54 ;   8757   283143  variable 0
    Word times spent waiting: naive 40,606,964, annealed 40,606,964.

  """

test "a negative seed anneals to its own layout" with scenarios {
  with_tool(() => {
    expect run_command("--month 2 --moves 2000 --seed -7 --worst 3")
      == CommandResult { stdout: negative_seed_report }
  })
}

const negative_seed_report = """
  THE MERIDIAN DRUM COMPUTER
    64 tracks of 64 words, and a revolution every 16ms
    Program: an almanac for 1957 at 51.48°N 0°E, GMT+0
    3,774 words, with 2,114 instructions and 20 indexed tables
    Profile: 107,343 visits to the drum, by 5,374 different steps

  ANNEALING
    temperature  moves kept  revolutions spent waiting
          naive              ████████████████████████████████████████ 56,432
            490         96%  █████████████████████████████████████▍ 52,670
            265         94%  ███████████████████████████████████▎ 49,660
            143         90%  █████████████████████████████████▌ 47,181
             77         88%  ███████████████████████████████▊ 44,854
             42         88%  █████████████████████████████▊ 41,987
             23         78%  ████████████████████████████▍ 40,009
             12         84%  ███████████████████████████ 38,034
              7         66%  █████████████████████████▉ 36,587
              4         66%  ████████████████████████▋ 34,774
              2         76%  ███████████████████████▊ 33,455
    Tried 2,000 moves in 0.0 s. The best layout waits for 33,455 revolutions.

  THE ALMANAC
    February 1957
    Date         Dawn   Rise    Set   Dusk  Light  Moon tonight
    Fri  1 Feb  07:03  07:39  16:49  17:25  09:10   4% (......) waxing crescent
    Sat  2 Feb  07:01  07:37  16:51  17:27  09:14   8% (.....#) waxing crescent
    Sun  3 Feb  07:00  07:36  16:53  17:29  09:17  14% (.....#) waxing crescent
    Mon  4 Feb  06:58  07:34  16:55  17:30  09:20  22% (.....#) waxing crescent
    Tue  5 Feb  06:57  07:32  16:56  17:32  09:24  30% (....##) waxing crescent
    Wed  6 Feb  06:55  07:31  16:58  17:34  09:27  40% (....##) waxing crescent
    Thu  7 Feb  06:54  07:29  17:00  17:36  09:31  50% (...###) FIRST QUARTER 23:24
    Fri  8 Feb  06:52  07:27  17:02  17:37  09:35  61% (..####) waxing gibbous
    Sat  9 Feb  06:50  07:26  17:04  17:39  09:38  71% (..####) waxing gibbous
    Sun 10 Feb  06:49  07:24  17:06  17:41  09:42  81% (.#####) waxing gibbous
    Mon 11 Feb  06:47  07:22  17:07  17:42  09:45  89% (.#####) waxing gibbous
    Tue 12 Feb  06:45  07:20  17:09  17:44  09:49  96% (######) waxing gibbous
    Wed 13 Feb  06:44  07:18  17:11  17:46  09:53  99% (######) waxing gibbous
    Thu 14 Feb  06:42  07:16  17:13  17:48  09:56 100% (######) FULL MOON 16:37
    Fri 15 Feb  06:40  07:15  17:15  17:49  10:00  97% (######) waning gibbous
    Sat 16 Feb  06:38  07:13  17:17  17:51  10:04  92% (######) waning gibbous
    Sun 17 Feb  06:36  07:11  17:18  17:53  10:08  85% (#####.) waning gibbous
    Mon 18 Feb  06:34  07:09  17:20  17:54  10:12  76% (#####.) waning gibbous
    Tue 19 Feb  06:33  07:07  17:22  17:56  10:15  66% (####..) waning gibbous
    Wed 20 Feb  06:31  07:05  17:24  17:58  10:19  55% (###...) waning gibbous
    Thu 21 Feb  06:29  07:03  17:26  18:00  10:23  45% (###...) LAST QUARTER 12:20
    Fri 22 Feb  06:27  07:01  17:27  18:01  10:27  35% (##....) waning crescent
    Sat 23 Feb  06:25  06:59  17:29  18:03  10:31  26% (#.....) waning crescent
    Sun 24 Feb  06:23  06:56  17:31  18:05  10:35  18% (#.....) waning crescent
    Mon 25 Feb  06:21  06:54  17:33  18:07  10:38  12% (#.....) waning crescent
    Tue 26 Feb  06:19  06:52  17:35  18:08  10:42   6% (......) waning crescent
    Wed 27 Feb  06:17  06:50  17:36  18:10  10:46   3% (......) waning crescent
    Thu 28 Feb  06:15  06:48  17:38  18:12  10:50   0% (......) waning crescent

    Both layouts printed the same 31 lines.

  THE RACE
    0:02:41  naive     ███████▊                                | 4 Feb
             annealed  ██████████▍                             | 6 Feb

    0:05:23  naive     ████████████▉                           | 8 Feb
             annealed  ███████████████████▍                    | 13 Feb

    0:08:04  naive     ███████████████████▍                    | 13 Feb
             annealed  ████████████████████████████▍           | 20 Feb

    0:10:46  naive     ████████████████████████▌               | 17 Feb
             annealed  ████████████████████████████████████████| finished

    0:16:53  naive     ████████████████████████████████████████| finished
             annealed  ████████████████████████████████████████| finished

    The annealed layout is 1.57 times as fast, and wins by 0:06:07.

  WHERE THE REVOLUTIONS WENT
    By cause                         naive  annealed  █ still spent  ░ recovered
      working                        6,920     6,920  █████▌
      waiting for an instruction    32,588    18,652  ██████████████▉░░░░░░░░░░░
      waiting for a constant         8,094     4,996  ████░░░
      waiting for a variable        15,100     9,140  ███████▎░░░░
      waiting for a table entry        650       667  ▌
      in all                        63,352    40,375

    By routine                       naive  annealed  █ still spent  ░ recovered
      printing times                 2,244     1,399  ██▋░░
      moon's orbit                  13,720     8,740  ████████████████▋░░░░░░░░░
      sun's orbit                    7,845     5,135  █████████▊░░░░░
      moon's phase                   2,072     1,066  ██░░
      calendar                         792       550  █░
      dawn                           8,971     5,192  █████████▉░░░░░░░
      sunrise                        9,436     6,256  ███████████▉░░░░░░
      sunset                         9,438     6,379  ████████████▏░░░░░
      dusk                           8,834     5,658  ██████████▊░░░░░░
      in all                        63,352    40,375

    Each wait             naive                      annealed
      none                  1% ▎                      35% ███████▍
      under 1/8 turn       11% ██▎                     8% █▊
      1/8 to 1/2 turn      35% ███████▎               26% █████▌
      1/2 to 7/8 turn      35% ███████▍               21% ████▍
      only just missed     19% ███▉                    9% ██

  THE COSTLIEST WAITS
    word place   visits   waited  contents
    2554 52:02 ;    896    22240  variable 0
    3305 40:44 ;    448    12712  variable 0
    2550 30:58 ;    672    12448  variable 0
    Word times spent waiting: naive 3,611,658, annealed 2,141,131.

  """
