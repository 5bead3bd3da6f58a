// Months in which the last bit of a number shows, so each has to start exactly where its year's run
// would be. Their sheets are also the oddest that are accepted.
import server/scenarios { CommandResult, run_command, write_file }
import ../main { with_tool }

fn expect_report(arguments: Str, sheet: Str, stdout: Str) {
  with_tool(() => {
    write_file("my.sheet", sheet)
    expect run_command("{arguments} --race my.sheet") == CommandResult { stdout }
  })
}

test "a month begins with the grazing sunrise that its year has" with scenarios {
  expect_report(
    "--year 2030 --month 3 --latitude -81.5 --longitude 15.6 --zone 1",
    "; nothing is moved\n",
    grazing_sunrise_report,
  )
}

const grazing_sunrise_report = """
  THE MERIDIAN DRUM COMPUTER
    64 tracks of 64 words, and a revolution every 16ms
    Program: an almanac for 2030 at 81.5°S 15.6°E, GMT+1
    3,774 words, with 2,114 instructions and 20 indexed tables
    Profile: 107,868 visits to the drum, by 5,649 different steps

  THE ALMANAC
    March 2030
    Date         Dawn   Rise    Set   Dusk  Light  Moon tonight
    Fri  1 Mar  --:--  00:16  23:02  --:--  22:46   6% (......) waning crescent
    Sat  2 Mar  --:--  01:21  22:33  --:--  21:12   2% (......) waning crescent
    Sun  3 Mar  --:--  01:50  22:10  --:--  20:20   0% (......) waning crescent
    Mon  4 Mar  --:--  02:12  21:50  --:--  19:38   0% (......) NEW MOON 07:37
    Tue  5 Mar  --:--  02:31  21:33  --:--  19:02   3% (......) waxing crescent
    Wed  6 Mar  --:--  02:49  21:17  --:--  18:29   7% (......) waxing crescent
    Thu  7 Mar  --:--  03:04  21:02  --:--  17:58  13% (#.....) waxing crescent
    Fri  8 Mar  --:--  03:19  20:48  --:--  17:29  20% (#.....) waxing crescent
    Sat  9 Mar  --:--  03:33  20:34  --:--  17:02  28% (##....) waxing crescent
    Sun 10 Mar  --:--  03:46  20:21  --:--  16:36  37% (##....) waxing crescent
    Mon 11 Mar  --:--  03:58  20:09  --:--  16:10  46% (###...) waxing crescent
    Tue 12 Mar  --:--  04:10  19:56  --:--  15:46  56% (###...) FIRST QUARTER 09:49
    Wed 13 Mar  --:--  04:22  19:44  --:--  15:22  65% (####..) waxing gibbous
    Thu 14 Mar  --:--  04:34  19:33  23:09  14:59  74% (#####.) waxing gibbous
    Fri 15 Mar  01:07  04:45  19:21  22:36  14:37  83% (#####.) waxing gibbous
    Sat 16 Mar  01:40  04:56  19:10  22:12  14:14  90% (#####.) waxing gibbous
    Sun 17 Mar  02:04  05:07  18:59  21:51  13:52  96% (######) waxing gibbous
    Mon 18 Mar  02:24  05:17  18:48  21:33  13:31  99% (######) waxing gibbous
    Tue 19 Mar  02:42  05:28  18:37  21:17  13:09 100% (######) FULL MOON 18:58
    Wed 20 Mar  02:58  05:38  18:26  21:01  12:48  98% (######) waning gibbous
    Thu 21 Mar  03:12  05:49  18:15  20:47  12:26  93% (######) waning gibbous
    Fri 22 Mar  03:26  05:59  18:04  20:33  12:05  86% (.#####) waning gibbous
    Sat 23 Mar  03:39  06:10  17:54  20:20  11:44  77% (.#####) waning gibbous
    Sun 24 Mar  03:52  06:20  17:43  20:07  11:23  66% (..####) waning gibbous
    Mon 25 Mar  04:04  06:30  17:32  19:55  11:02  55% (...###) waning gibbous
    Tue 26 Mar  04:16  06:41  17:21  19:43  10:41  44% (...###) LAST QUARTER 10:53
    Wed 27 Mar  04:27  06:51  17:10  19:32  10:19  33% (....##) waning crescent
    Thu 28 Mar  04:38  07:02  16:59  19:20  09:58  24% (.....#) waning crescent
    Fri 29 Mar  04:49  07:12  16:48  19:09  09:36  15% (.....#) waning crescent
    Sat 30 Mar  05:00  07:23  16:37  18:58  09:14   9% (.....#) waning crescent
    Sun 31 Mar  05:10  07:34  16:25  18:47  08:51   4% (......) waning crescent

    Both layouts printed the same 34 lines.

  THE RACE
    0:04:15  naive     █████████████                           | 9 Mar
             sheet     █████████████                           | 9 Mar

    0:08:30  naive     ██████████████████████▍                 | 17 Mar
             sheet     ██████████████████████▍                 | 17 Mar

    0:12:46  naive     ██████████████████████████████▋         | 24 Mar
             sheet     ██████████████████████████████▋         | 24 Mar

    0:17:01  naive     ████████████████████████████████████████| finished
             sheet     ████████████████████████████████████████| finished

    It's a dead heat.

  WHERE THE REVOLUTIONS WENT
    By cause                         naive     sheet  █ still spent  ░ recovered
      working                        6,898     6,898  █████▌
      waiting for an instruction    32,893    32,893  ██████████████████████████
      waiting for a constant         8,279     8,279  ██████▌
      waiting for a variable        15,066    15,066  ███████████▉
      waiting for a table entry        729       729  ▋
      in all                        63,865    63,865

    By routine                       naive     sheet  █ still spent  ░ recovered
      printing times                 2,095     2,095  ███▌
      moon's orbit                  15,472    15,472  ██████████████████████████
      sun's orbit                    8,645     8,645  ██████████████▌
      moon's phase                   2,305     2,305  ███▉
      calendar                         869       869  █▌
      dawn                           6,484     6,484  ██████████▉
      sunrise                       10,683    10,683  ██████████████████
      sunset                        10,630    10,630  █████████████████▉
      dusk                           6,682     6,682  ███████████▎
      in all                        63,865    63,865

    Each wait             naive                      sheet
      none                  1% ▎                       1% ▎
      under 1/8 turn       10% ██▎                    10% ██▎
      1/8 to 1/2 turn      34% ███████▎               34% ███████▎
      1/2 to 7/8 turn      35% ███████▍               35% ███████▍
      only just missed     19% ███▉                   19% ███▉

  """

test "a month doesn't begin with a sunrise that its year lacks" with scenarios {
  expect_report(
    "--year 2026 --month 4 --latitude 84.72 --longitude 15.6 --zone 1",
    "\n",
    unbroken_day_report,
  )
}

const unbroken_day_report = """
  THE MERIDIAN DRUM COMPUTER
    64 tracks of 64 words, and a revolution every 16ms
    Program: an almanac for 2026 at 84.72°N 15.6°E, GMT+1
    3,774 words, with 2,114 instructions and 20 indexed tables
    Profile: 53,159 visits to the drum, by 3,707 different steps

  THE ALMANAC
    April 2026
    Date         Dawn   Rise    Set   Dusk  Light  Moon tonight
    Wed  1 Apr  --:--  --:--  --:--  --:--  24:00 100% (######) waxing gibbous
    Thu  2 Apr  --:--  --:--  --:--  --:--  24:00  99% (######) FULL MOON 03:15
    Fri  3 Apr  --:--  --:--  --:--  --:--  24:00  97% (######) waning gibbous
    Sat  4 Apr  --:--  --:--  --:--  --:--  24:00  92% (######) waning gibbous
    Sun  5 Apr  --:--  --:--  --:--  --:--  24:00  86% (#####.) waning gibbous
    Mon  6 Apr  --:--  --:--  --:--  --:--  24:00  79% (#####.) waning gibbous
    Tue  7 Apr  --:--  --:--  --:--  --:--  24:00  71% (####..) waning gibbous
    Wed  8 Apr  --:--  --:--  --:--  --:--  24:00  62% (####..) waning gibbous
    Thu  9 Apr  --:--  --:--  --:--  --:--  24:00  52% (###...) waning gibbous
    Fri 10 Apr  --:--  --:--  --:--  --:--  24:00  43% (###...) LAST QUARTER 05:54
    Sat 11 Apr  --:--  --:--  --:--  --:--  24:00  33% (##....) waning crescent
    Sun 12 Apr  --:--  --:--  --:--  --:--  24:00  24% (#.....) waning crescent
    Mon 13 Apr  --:--  --:--  --:--  --:--  24:00  15% (#.....) waning crescent
    Tue 14 Apr  --:--  --:--  --:--  --:--  24:00   8% (#.....) waning crescent
    Wed 15 Apr  --:--  --:--  --:--  --:--  24:00   3% (......) waning crescent
    Thu 16 Apr  --:--  --:--  --:--  --:--  24:00   0% (......) waning crescent
    Fri 17 Apr  --:--  --:--  --:--  --:--  24:00   0% (......) NEW MOON 12:54
    Sat 18 Apr  --:--  --:--  --:--  --:--  24:00   3% (......) waxing crescent
    Sun 19 Apr  --:--  --:--  --:--  --:--  24:00   9% (.....#) waxing crescent
    Mon 20 Apr  --:--  --:--  --:--  --:--  24:00  17% (.....#) waxing crescent
    Tue 21 Apr  --:--  --:--  --:--  --:--  24:00  26% (.....#) waxing crescent
    Wed 22 Apr  --:--  --:--  --:--  --:--  24:00  37% (....##) waxing crescent
    Thu 23 Apr  --:--  --:--  --:--  --:--  24:00  48% (...###) waxing crescent
    Fri 24 Apr  --:--  --:--  --:--  --:--  24:00  59% (...###) FIRST QUARTER 03:33
    Sat 25 Apr  --:--  --:--  --:--  --:--  24:00  70% (..####) waxing gibbous
    Sun 26 Apr  --:--  --:--  --:--  --:--  24:00  79% (.#####) waxing gibbous
    Mon 27 Apr  --:--  --:--  --:--  --:--  24:00  87% (.#####) waxing gibbous
    Tue 28 Apr  --:--  --:--  --:--  --:--  24:00  93% (######) waxing gibbous
    Wed 29 Apr  --:--  --:--  --:--  --:--  24:00  97% (######) waxing gibbous
    Thu 30 Apr  --:--  --:--  --:--  --:--  24:00  99% (######) waxing gibbous

    Both layouts printed the same 33 lines.

  THE RACE
    0:02:06  naive     ██████████▉                             | 7 Apr
             sheet     ██████████▉                             | 7 Apr

    0:04:13  naive     ███████████████████▍                    | 14 Apr
             sheet     ███████████████████▍                    | 14 Apr

    0:06:19  naive     █████████████████████████████▏          | 22 Apr
             sheet     █████████████████████████████▏          | 22 Apr

    0:08:26  naive     ████████████████████████████████████████| finished
             sheet     ████████████████████████████████████████| finished

    It's a dead heat.

  WHERE THE REVOLUTIONS WENT
    By cause                         naive     sheet  █ still spent  ░ recovered
      working                        3,238     3,238  █████
      waiting for an instruction    16,687    16,687  ██████████████████████████
      waiting for a constant         4,316     4,316  ██████▊
      waiting for a variable         6,741     6,741  ██████████▌
      waiting for a table entry        652       652  █
      in all                        31,634    31,634

    By routine                       naive     sheet  █ still spent  ░ recovered
      printing times                   525       525  ▉
      moon's orbit                  15,066    15,066  ██████████████████████████
      sun's orbit                    8,459     8,459  ██████████████▋
      moon's phase                   2,232     2,232  ███▉
      calendar                         845       845  █▌
      dawn                             962       962  █▋
      sunrise                          996       996  █▊
      sunset                         1,554     1,554  ██▋
      dusk                             995       995  █▊
      in all                        31,634    31,634

    Each wait             naive                      sheet
      none                  1% ▎                       1% ▎
      under 1/8 turn       11% ██▎                    11% ██▎
      1/8 to 1/2 turn      34% ███████▏               34% ███████▏
      1/2 to 7/8 turn      35% ███████▍               35% ███████▍
      only just missed     19% ████                   19% ████

  """

test "a month has the moon's quarter that its year has at its first midnight" with scenarios {
  expect_report(
    "--year 2040 --month 7 --zone -10.340823",
    "; two constants\r\n2276 60:03\r\n2278 60:08 ; the last byte is a CR\r",
    quarter_at_midnight_report,
  )
}

const quarter_at_midnight_report = """
  THE MERIDIAN DRUM COMPUTER
    64 tracks of 64 words, and a revolution every 16ms
    Program: an almanac for 2040 at 51.48°N 0°E, GMT-10.340823
    3,774 words, with 2,114 instructions and 20 indexed tables
    Profile: 124,522 visits to the drum, by 5,590 different steps

  THE ALMANAC
    July 2040
    Date         Dawn   Rise    Set   Dusk  Light  Moon tonight
    Sun  1 Jul  16:40  17:27  10:00  10:47  16:32  39% (##....) LAST QUARTER 00:00
    Mon  2 Jul  16:41  17:28  09:59  10:46  16:31  30% (##....) waning crescent
    Tue  3 Jul  16:42  17:29  09:59  10:45  16:30  21% (#.....) waning crescent
    Wed  4 Jul  16:43  17:30  09:58  10:45  16:29  14% (#.....) waning crescent
    Thu  5 Jul  16:44  17:30  09:58  10:44  16:27   8% (......) waning crescent
    Fri  6 Jul  16:45  17:31  09:57  10:43  16:26   3% (......) waning crescent
    Sat  7 Jul  16:46  17:32  09:57  10:42  16:24   1% (......) waning crescent
    Sun  8 Jul  16:47  17:33  09:56  10:42  16:23   0% (......) NEW MOON 22:56
    Mon  9 Jul  16:48  17:34  09:55  10:41  16:21   1% (......) waxing crescent
    Tue 10 Jul  16:50  17:35  09:54  10:40  16:19   4% (......) waxing crescent
    Wed 11 Jul  16:51  17:36  09:54  10:39  16:17   8% (......) waxing crescent
    Thu 12 Jul  16:52  17:37  09:53  10:38  16:15  14% (.....#) waxing crescent
    Fri 13 Jul  16:54  17:38  09:52  10:36  16:13  22% (.....#) waxing crescent
    Sat 14 Jul  16:55  17:40  09:51  10:35  16:11  30% (....##) waxing crescent
    Sun 15 Jul  16:56  17:41  09:50  10:34  16:09  40% (....##) waxing crescent
    Mon 16 Jul  16:58  17:42  09:49  10:33  16:07  50% (...###) FIRST QUARTER 22:57
    Tue 17 Jul  16:59  17:43  09:48  10:31  16:04  61% (..####) waxing gibbous
    Wed 18 Jul  17:01  17:45  09:46  10:30  16:02  72% (..####) waxing gibbous
    Thu 19 Jul  17:02  17:46  09:45  10:29  15:59  81% (.#####) waxing gibbous
    Fri 20 Jul  17:04  17:47  09:44  10:27  15:57  90% (.#####) waxing gibbous
    Sat 21 Jul  17:05  17:48  09:43  10:26  15:54  96% (######) waxing gibbous
    Sun 22 Jul  17:07  17:50  09:41  10:24  15:52  99% (######) waxing gibbous
    Mon 23 Jul  17:09  17:51  09:40  10:23  15:49 100% (######) FULL MOON 15:47
    Tue 24 Jul  17:10  17:53  09:39  10:21  15:46  97% (######) waning gibbous
    Wed 25 Jul  17:12  17:54  09:37  10:19  15:43  92% (######) waning gibbous
    Thu 26 Jul  17:14  17:55  09:36  10:18  15:41  84% (#####.) waning gibbous
    Fri 27 Jul  17:15  17:57  09:34  10:16  15:38  75% (#####.) waning gibbous
    Sat 28 Jul  17:17  17:58  09:33  10:14  15:35  65% (####..) waning gibbous
    Sun 29 Jul  17:19  18:00  09:31  10:12  15:32  55% (###...) waning gibbous
    Mon 30 Jul  17:20  18:01  09:30  10:10  15:29  44% (###...) LAST QUARTER 10:48
    Tue 31 Jul  17:22  18:03  09:28  10:09  15:25  35% (##....) waning crescent

    Both layouts printed the same 34 lines.

  THE RACE
    0:04:56  naive     ██████████▋                             | 7 Jul
             sheet     ██████████▋                             | 7 Jul

    0:09:52  naive     ████████████████████                    | 15 Jul
             sheet     ████████████████████                    | 15 Jul

    0:14:48  naive     █████████████████████████████▍          | 23 Jul
             sheet     █████████████████████████████▍          | 23 Jul

    0:19:44  naive     ████████████████████████████████████████| finished
             sheet     ████████████████████████████████████████| finished

    It's a dead heat.

  WHERE THE REVOLUTIONS WENT
    By cause                         naive     sheet  █ still spent  ░ recovered
      working                        7,994     7,994  █████▍
      waiting for an instruction    38,560    38,717  ██████████████████████████
      waiting for a constant         9,463     9,306  ██████▎
      waiting for a variable        17,313    17,313  ███████████▋
      waiting for a table entry        691       691  ▌
      in all                        74,021    74,021

    By routine                       naive     sheet  █ still spent  ░ recovered
      printing times                 2,509     2,509  ████▏
      moon's orbit                  15,908    15,908  ██████████████████████████
      sun's orbit                    8,806     8,806  ██████████████▍
      moon's phase                   2,324     2,324  ███▊
      calendar                         840       840  █▍
      dawn                          11,293    11,293  ██████████████████▌
      sunrise                       10,637    10,637  █████████████████▍
      sunset                        10,640    10,640  █████████████████▍
      dusk                          11,064    11,064  ██████████████████▏
      in all                        74,021    74,021

    Each wait             naive                      sheet
      none                  2% ▍                       2% ▍
      under 1/8 turn       11% ██▎                    11% ██▎
      1/8 to 1/2 turn      34% ███████▎               34% ███████▏
      1/2 to 7/8 turn      34% ███████▏               34% ███████▏
      only just missed     20% ████▏                  20% ████▏

  """

test "a month rounds a time on the half minute as its year does" with scenarios {
  expect_report(
    "--year 2002 --month 12 --latitude 37.85 --longitude 102.62 --zone 8",
    ";",
    on_the_half_minute_report,
  )
}

const on_the_half_minute_report = """
  THE MERIDIAN DRUM COMPUTER
    64 tracks of 64 words, and a revolution every 16ms
    Program: an almanac for 2002 at 37.85°N 102.62°E, GMT+8
    3,774 words, with 2,114 instructions and 20 indexed tables
    Profile: 120,651 visits to the drum, by 5,529 different steps

  THE ALMANAC
    December 2002
    Date         Dawn   Rise    Set   Dusk  Light  Moon tonight
    Sun  1 Dec  07:37  08:06  17:51  18:20  09:45  10% (#.....) waning crescent
    Mon  2 Dec  07:38  08:07  17:51  18:20  09:44   4% (......) waning crescent
    Tue  3 Dec  07:39  08:08  17:50  18:19  09:43   1% (......) waning crescent
    Wed  4 Dec  07:40  08:09  17:50  18:19  09:42   0% (......) NEW MOON 15:36
    Thu  5 Dec  07:40  08:10  17:50  18:19  09:41   2% (......) waxing crescent
    Fri  6 Dec  07:41  08:10  17:50  18:19  09:40   7% (......) waxing crescent
    Sat  7 Dec  07:42  08:11  17:50  18:19  09:39  14% (.....#) waxing crescent
    Sun  8 Dec  07:43  08:12  17:50  18:19  09:38  22% (.....#) waxing crescent
    Mon  9 Dec  07:44  08:13  17:50  18:20  09:37  31% (....##) waxing crescent
    Tue 10 Dec  07:44  08:14  17:50  18:20  09:36  40% (...###) waxing crescent
    Wed 11 Dec  07:45  08:15  17:50  18:20  09:36  50% (...###) FIRST QUARTER 23:50
    Thu 12 Dec  07:46  08:15  17:51  18:20  09:35  60% (...###) waxing gibbous
    Fri 13 Dec  07:47  08:16  17:51  18:20  09:35  69% (..####) waxing gibbous
    Sat 14 Dec  07:47  08:17  17:51  18:20  09:34  77% (.#####) waxing gibbous
    Sun 15 Dec  07:48  08:18  17:51  18:21  09:34  84% (.#####) waxing gibbous
    Mon 16 Dec  07:49  08:18  17:52  18:21  09:33  91% (.#####) waxing gibbous
    Tue 17 Dec  07:49  08:19  17:52  18:21  09:33  96% (######) waxing gibbous
    Wed 18 Dec  07:50  08:19  17:52  18:22  09:33  99% (######) waxing gibbous
    Thu 19 Dec  07:51  08:20  17:53  18:22  09:32 100% (######) waxing gibbous
    Fri 20 Dec  07:51  08:21  17:53  18:23  09:32  99% (######) FULL MOON 03:11
    Sat 21 Dec  07:52  08:21  17:54  18:23  09:32  96% (######) waning gibbous
    Sun 22 Dec  07:52  08:22  17:54  18:24  09:32  91% (#####.) waning gibbous
    Mon 23 Dec  07:53  08:22  17:55  18:24  09:32  84% (#####.) waning gibbous
    Tue 24 Dec  07:53  08:23  17:55  18:25  09:32  75% (#####.) waning gibbous
    Wed 25 Dec  07:54  08:23  17:56  18:25  09:33  65% (####..) waning gibbous
    Thu 26 Dec  07:54  08:23  17:56  18:26  09:33  54% (###...) waning gibbous
    Fri 27 Dec  07:54  08:24  17:57  18:26  09:33  43% (###...) LAST QUARTER 08:33
    Sat 28 Dec  07:55  08:24  17:58  18:27  09:33  32% (##....) waning crescent
    Sun 29 Dec  07:55  08:24  17:58  18:28  09:34  21% (#.....) waning crescent
    Mon 30 Dec  07:55  08:25  17:59  18:29  09:34  13% (#.....) waning crescent
    Tue 31 Dec  07:56  08:25  18:00  18:29  09:35   6% (......) waning crescent

    Both layouts printed the same 34 lines.

  THE RACE
    0:04:45  naive     ██████████▋                             | 7 Dec
             sheet     ██████████▋                             | 7 Dec

    0:09:30  naive     ████████████████████                    | 15 Dec
             sheet     ████████████████████                    | 15 Dec

    0:14:16  naive     █████████████████████████████▍          | 23 Dec
             sheet     █████████████████████████████▍          | 23 Dec

    0:19:01  naive     ████████████████████████████████████████| finished
             sheet     ████████████████████████████████████████| finished

    It's a dead heat.

  WHERE THE REVOLUTIONS WENT
    By cause                         naive     sheet  █ still spent  ░ recovered
      working                        7,775     7,775  █████▌
      waiting for an instruction    36,822    36,822  ██████████████████████████
      waiting for a constant         9,092     9,092  ██████▍
      waiting for a variable        16,987    16,987  ████████████
      waiting for a table entry        691       691  ▌
      in all                        71,367    71,367

    By routine                       naive     sheet  █ still spent  ░ recovered
      printing times                 2,494     2,494  ████▎
      moon's orbit                  15,468    15,468  ██████████████████████████
      sun's orbit                    8,687     8,687  ██████████████▋
      moon's phase                   2,304     2,304  ███▉
      calendar                         872       872  █▌
      dawn                          10,294    10,294  █████████████████▎
      sunrise                       10,351    10,351  █████████████████▍
      sunset                        10,562    10,562  █████████████████▊
      dusk                          10,335    10,335  █████████████████▍
      in all                        71,367    71,367

    Each wait             naive                      sheet
      none                  1% ▎                       1% ▎
      under 1/8 turn       11% ██▎                    11% ██▎
      1/8 to 1/2 turn      35% ███████▎               35% ███████▎
      1/2 to 7/8 turn      35% ███████▎               35% ███████▎
      only just missed     19% ████                   19% ████

  """
