// Whole reports of races with coding sheets, as the owner gave them.

pub const losing = """
  THE MERIDIAN DRUM COMPUTER
    64 tracks of 64 words, and a revolution every 16ms
    Program: an almanac for 1957 at 51.48°N 0°E, GMT+0
    3,774 words, with 2,114 instructions and 20 indexed tables
    Profile: 107,343 visits to the drum, by 5,374 different steps

  THE ALMANAC
    February 1957
    Date         Dawn   Rise    Set   Dusk  Light  Moon tonight
    Fri  1 Feb  07:03  07:39  16:49  17:25  09:10   4% (......) waxing crescent
    Sat  2 Feb  07:01  07:37  16:51  17:27  09:14   8% (.....#) waxing crescent
    Sun  3 Feb  07:00  07:36  16:53  17:29  09:17  14% (.....#) waxing crescent
    Mon  4 Feb  06:58  07:34  16:55  17:30  09:20  22% (.....#) waxing crescent
    Tue  5 Feb  06:57  07:32  16:56  17:32  09:24  30% (....##) waxing crescent
    Wed  6 Feb  06:55  07:31  16:58  17:34  09:27  40% (....##) waxing crescent
    Thu  7 Feb  06:54  07:29  17:00  17:36  09:31  50% (...###) FIRST QUARTER 23:24
    Fri  8 Feb  06:52  07:27  17:02  17:37  09:35  61% (..####) waxing gibbous
    Sat  9 Feb  06:50  07:26  17:04  17:39  09:38  71% (..####) waxing gibbous
    Sun 10 Feb  06:49  07:24  17:06  17:41  09:42  81% (.#####) waxing gibbous
    Mon 11 Feb  06:47  07:22  17:07  17:42  09:45  89% (.#####) waxing gibbous
    Tue 12 Feb  06:45  07:20  17:09  17:44  09:49  96% (######) waxing gibbous
    Wed 13 Feb  06:44  07:18  17:11  17:46  09:53  99% (######) waxing gibbous
    Thu 14 Feb  06:42  07:16  17:13  17:48  09:56 100% (######) FULL MOON 16:37
    Fri 15 Feb  06:40  07:15  17:15  17:49  10:00  97% (######) waning gibbous
    Sat 16 Feb  06:38  07:13  17:17  17:51  10:04  92% (######) waning gibbous
    Sun 17 Feb  06:36  07:11  17:18  17:53  10:08  85% (#####.) waning gibbous
    Mon 18 Feb  06:34  07:09  17:20  17:54  10:12  76% (#####.) waning gibbous
    Tue 19 Feb  06:33  07:07  17:22  17:56  10:15  66% (####..) waning gibbous
    Wed 20 Feb  06:31  07:05  17:24  17:58  10:19  55% (###...) waning gibbous
    Thu 21 Feb  06:29  07:03  17:26  18:00  10:23  45% (###...) LAST QUARTER 12:20
    Fri 22 Feb  06:27  07:01  17:27  18:01  10:27  35% (##....) waning crescent
    Sat 23 Feb  06:25  06:59  17:29  18:03  10:31  26% (#.....) waning crescent
    Sun 24 Feb  06:23  06:56  17:31  18:05  10:35  18% (#.....) waning crescent
    Mon 25 Feb  06:21  06:54  17:33  18:07  10:38  12% (#.....) waning crescent
    Tue 26 Feb  06:19  06:52  17:35  18:08  10:42   6% (......) waning crescent
    Wed 27 Feb  06:17  06:50  17:36  18:10  10:46   3% (......) waning crescent
    Thu 28 Feb  06:15  06:48  17:38  18:12  10:50   0% (......) waning crescent

    Both layouts printed the same 31 lines.

  THE RACE
    0:04:13  naive     ██████████▍                             | 6 Feb
             sheet     ██████████▍                             | 6 Feb

    0:08:26  naive     ███████████████████▍                    | 13 Feb
             sheet     ███████████████████▍                    | 13 Feb

    0:12:40  naive     ████████████████████████████▍           | 20 Feb
             sheet     ████████████████████████████▍           | 20 Feb

    0:16:53  naive     ████████████████████████████████████████| finished
             sheet     █████████████████████████████████████▍  | 27 Feb

    0:16:55  naive     ████████████████████████████████████████| finished
             sheet     ████████████████████████████████████████| finished

    The naive layout is 1.00 times as fast, and wins by 0:00:01.

  WHERE THE REVOLUTIONS WENT
    By cause                         naive     sheet  █ still spent  ░ recovered
      working                        6,920     6,920  █████▌
      waiting for an instruction    32,588    32,714  ██████████████████████████
      waiting for a constant         8,094     8,094  ██████▍
      waiting for a variable        15,100    15,072  ████████████
      waiting for a table entry        650       650  ▌
      in all                        63,352    63,450

    By routine                       naive     sheet  █ still spent  ░ recovered
      printing times                 2,244     2,246  ████▎
      moon's orbit                  13,720    13,816  ██████████████████████████
      sun's orbit                    7,845     7,845  ██████████████▊
      moon's phase                   2,072     2,072  ███▉
      calendar                         792       792  █▌
      dawn                           8,971     8,971  ████████████████▉
      sunrise                        9,436     9,436  █████████████████▊
      sunset                         9,438     9,438  █████████████████▊
      dusk                           8,834     8,834  ████████████████▋
      in all                        63,352    63,450

    Each wait             naive                      sheet
      none                  1% ▎                       1% ▍
      under 1/8 turn       11% ██▎                    11% ██▎
      1/8 to 1/2 turn      35% ███████▎               34% ███████▎
      1/2 to 7/8 turn      35% ███████▍               34% ███████▎
      only just missed     19% ███▉                   19% ████

  """
