// Races with --race. Each whole report follows the test that prints it.
import server/scenarios { CommandResult, run_command, write_file }
import ../main { with_tool }

pub const losing_sheet =
  "3708 60:62\n3709 60:63\n3710 61:00\n3711 61:01\n3 62:02\n5 62:04\n7 62:06\n9 62:08\n"
    + "12 62:11\n14 62:13\n2554 63:20\n2550 63:21\n2556 63:19\n"

test "a sheet is raced as it stands, and may lose" with scenarios {
  with_tool(() => {
    write_file("my.sheet", losing_sheet)
    expect run_command("--month 2 --race my.sheet") == CommandResult { stdout: losing_report }
  })
}

const losing_report = """
  THE MERIDIAN DRUM COMPUTER
    64 tracks of 64 words, and a revolution every 16ms
    Program: an almanac for 1957 at 51.48°N 0°E, GMT+0
    3,774 words, with 2,114 instructions and 20 indexed tables
    Profile: 107,343 visits to the drum, by 5,374 different steps

  THE ALMANAC
    February 1957
    Date         Dawn   Rise    Set   Dusk  Light  Moon tonight
    Fri  1 Feb  07:03  07:39  16:49  17:25  09:10   4% (......) waxing crescent
    Sat  2 Feb  07:01  07:37  16:51  17:27  09:14   8% (.....#) waxing crescent
    Sun  3 Feb  07:00  07:36  16:53  17:29  09:17  14% (.....#) waxing crescent
    Mon  4 Feb  06:58  07:34  16:55  17:30  09:20  22% (.....#) waxing crescent
    Tue  5 Feb  06:57  07:32  16:56  17:32  09:24  30% (....##) waxing crescent
    Wed  6 Feb  06:55  07:31  16:58  17:34  09:27  40% (....##) waxing crescent
    Thu  7 Feb  06:54  07:29  17:00  17:36  09:31  50% (...###) FIRST QUARTER 23:24
    Fri  8 Feb  06:52  07:27  17:02  17:37  09:35  61% (..####) waxing gibbous
    Sat  9 Feb  06:50  07:26  17:04  17:39  09:38  71% (..####) waxing gibbous
    Sun 10 Feb  06:49  07:24  17:06  17:41  09:42  81% (.#####) waxing gibbous
    Mon 11 Feb  06:47  07:22  17:07  17:42  09:45  89% (.#####) waxing gibbous
    Tue 12 Feb  06:45  07:20  17:09  17:44  09:49  96% (######) waxing gibbous
    Wed 13 Feb  06:44  07:18  17:11  17:46  09:53  99% (######) waxing gibbous
    Thu 14 Feb  06:42  07:16  17:13  17:48  09:56 100% (######) FULL MOON 16:37
    Fri 15 Feb  06:40  07:15  17:15  17:49  10:00  97% (######) waning gibbous
    Sat 16 Feb  06:38  07:13  17:17  17:51  10:04  92% (######) waning gibbous
    Sun 17 Feb  06:36  07:11  17:18  17:53  10:08  85% (#####.) waning gibbous
    Mon 18 Feb  06:34  07:09  17:20  17:54  10:12  76% (#####.) waning gibbous
    Tue 19 Feb  06:33  07:07  17:22  17:56  10:15  66% (####..) waning gibbous
    Wed 20 Feb  06:31  07:05  17:24  17:58  10:19  55% (###...) waning gibbous
    Thu 21 Feb  06:29  07:03  17:26  18:00  10:23  45% (###...) LAST QUARTER 12:20
    Fri 22 Feb  06:27  07:01  17:27  18:01  10:27  35% (##....) waning crescent
    Sat 23 Feb  06:25  06:59  17:29  18:03  10:31  26% (#.....) waning crescent
    Sun 24 Feb  06:23  06:56  17:31  18:05  10:35  18% (#.....) waning crescent
    Mon 25 Feb  06:21  06:54  17:33  18:07  10:38  12% (#.....) waning crescent
    Tue 26 Feb  06:19  06:52  17:35  18:08  10:42   6% (......) waning crescent
    Wed 27 Feb  06:17  06:50  17:36  18:10  10:46   3% (......) waning crescent
    Thu 28 Feb  06:15  06:48  17:38  18:12  10:50   0% (......) waning crescent

    Both layouts printed the same 31 lines.

  THE RACE
    0:04:13  naive     ██████████▍                             | 6 Feb
             sheet     ██████████▍                             | 6 Feb

    0:08:26  naive     ███████████████████▍                    | 13 Feb
             sheet     ███████████████████▍                    | 13 Feb

    0:12:40  naive     ████████████████████████████▍           | 20 Feb
             sheet     ████████████████████████████▍           | 20 Feb

    0:16:53  naive     ████████████████████████████████████████| finished
             sheet     █████████████████████████████████████▍  | 27 Feb

    0:16:55  naive     ████████████████████████████████████████| finished
             sheet     ████████████████████████████████████████| finished

    The naive layout is 1.00 times as fast, and wins by 0:00:01.

  WHERE THE REVOLUTIONS WENT
    By cause                         naive     sheet  █ still spent  ░ recovered
      working                        6,920     6,920  █████▌
      waiting for an instruction    32,588    32,714  ██████████████████████████
      waiting for a constant         8,094     8,094  ██████▍
      waiting for a variable        15,100    15,072  ████████████
      waiting for a table entry        650       650  ▌
      in all                        63,352    63,450

    By routine                       naive     sheet  █ still spent  ░ recovered
      printing times                 2,244     2,246  ████▎
      moon's orbit                  13,720    13,816  ██████████████████████████
      sun's orbit                    7,845     7,845  ██████████████▊
      moon's phase                   2,072     2,072  ███▉
      calendar                         792       792  █▌
      dawn                           8,971     8,971  ████████████████▉
      sunrise                        9,436     9,436  █████████████████▊
      sunset                         9,438     9,438  █████████████████▊
      dusk                           8,834     8,834  ████████████████▋
      in all                        63,352    63,450

    Each wait             naive                      sheet
      none                  1% ▎                       1% ▍
      under 1/8 turn       11% ██▎                    11% ██▎
      1/8 to 1/2 turn      35% ███████▎               34% ███████▎
      1/2 to 7/8 turn      35% ███████▍               34% ███████▎
      only just missed     19% ███▉                   19% ████

  """

test "a sheet that moves nothing ties, and shows the naive layout's costliest waits"
    with scenarios {
  with_tool(() => {
    write_file("my.sheet", "; nothing is moved\n\n")
    expect run_command("--month 2 --race my.sheet --worst 11")
      == CommandResult { stdout: dead_heat_report }
  })
}

test "a sheet that can't be written is reported, after the race" with scenarios {
  with_tool(() => {
    write_file("my.sheet", "\n")
    expect run_command("--month 2 --race my.sheet --worst 11 --save lost/a") == CommandResult {
      exit_code: 1,
      stdout: dead_heat_report,
      stderr: "drumrace: can't write the sheet \"lost/a\": no such file or folder\n",
    }
  })
}

const dead_heat_report = """
  THE MERIDIAN DRUM COMPUTER
    64 tracks of 64 words, and a revolution every 16ms
    Program: an almanac for 1957 at 51.48°N 0°E, GMT+0
    3,774 words, with 2,114 instructions and 20 indexed tables
    Profile: 107,343 visits to the drum, by 5,374 different steps

  THE ALMANAC
    February 1957
    Date         Dawn   Rise    Set   Dusk  Light  Moon tonight
    Fri  1 Feb  07:03  07:39  16:49  17:25  09:10   4% (......) waxing crescent
    Sat  2 Feb  07:01  07:37  16:51  17:27  09:14   8% (.....#) waxing crescent
    Sun  3 Feb  07:00  07:36  16:53  17:29  09:17  14% (.....#) waxing crescent
    Mon  4 Feb  06:58  07:34  16:55  17:30  09:20  22% (.....#) waxing crescent
    Tue  5 Feb  06:57  07:32  16:56  17:32  09:24  30% (....##) waxing crescent
    Wed  6 Feb  06:55  07:31  16:58  17:34  09:27  40% (....##) waxing crescent
    Thu  7 Feb  06:54  07:29  17:00  17:36  09:31  50% (...###) FIRST QUARTER 23:24
    Fri  8 Feb  06:52  07:27  17:02  17:37  09:35  61% (..####) waxing gibbous
    Sat  9 Feb  06:50  07:26  17:04  17:39  09:38  71% (..####) waxing gibbous
    Sun 10 Feb  06:49  07:24  17:06  17:41  09:42  81% (.#####) waxing gibbous
    Mon 11 Feb  06:47  07:22  17:07  17:42  09:45  89% (.#####) waxing gibbous
    Tue 12 Feb  06:45  07:20  17:09  17:44  09:49  96% (######) waxing gibbous
    Wed 13 Feb  06:44  07:18  17:11  17:46  09:53  99% (######) waxing gibbous
    Thu 14 Feb  06:42  07:16  17:13  17:48  09:56 100% (######) FULL MOON 16:37
    Fri 15 Feb  06:40  07:15  17:15  17:49  10:00  97% (######) waning gibbous
    Sat 16 Feb  06:38  07:13  17:17  17:51  10:04  92% (######) waning gibbous
    Sun 17 Feb  06:36  07:11  17:18  17:53  10:08  85% (#####.) waning gibbous
    Mon 18 Feb  06:34  07:09  17:20  17:54  10:12  76% (#####.) waning gibbous
    Tue 19 Feb  06:33  07:07  17:22  17:56  10:15  66% (####..) waning gibbous
    Wed 20 Feb  06:31  07:05  17:24  17:58  10:19  55% (###...) waning gibbous
    Thu 21 Feb  06:29  07:03  17:26  18:00  10:23  45% (###...) LAST QUARTER 12:20
    Fri 22 Feb  06:27  07:01  17:27  18:01  10:27  35% (##....) waning crescent
    Sat 23 Feb  06:25  06:59  17:29  18:03  10:31  26% (#.....) waning crescent
    Sun 24 Feb  06:23  06:56  17:31  18:05  10:35  18% (#.....) waning crescent
    Mon 25 Feb  06:21  06:54  17:33  18:07  10:38  12% (#.....) waning crescent
    Tue 26 Feb  06:19  06:52  17:35  18:08  10:42   6% (......) waning crescent
    Wed 27 Feb  06:17  06:50  17:36  18:10  10:46   3% (......) waning crescent
    Thu 28 Feb  06:15  06:48  17:38  18:12  10:50   0% (......) waning crescent

    Both layouts printed the same 31 lines.

  THE RACE
    0:04:13  naive     ██████████▍                             | 6 Feb
             sheet     ██████████▍                             | 6 Feb

    0:08:26  naive     ███████████████████▍                    | 13 Feb
             sheet     ███████████████████▍                    | 13 Feb

    0:12:40  naive     ████████████████████████████▍           | 20 Feb
             sheet     ████████████████████████████▍           | 20 Feb

    0:16:53  naive     ████████████████████████████████████████| finished
             sheet     ████████████████████████████████████████| finished

    It's a dead heat.

  WHERE THE REVOLUTIONS WENT
    By cause                         naive     sheet  █ still spent  ░ recovered
      working                        6,920     6,920  █████▌
      waiting for an instruction    32,588    32,588  ██████████████████████████
      waiting for a constant         8,094     8,094  ██████▌
      waiting for a variable        15,100    15,100  ████████████
      waiting for a table entry        650       650  ▌
      in all                        63,352    63,352

    By routine                       naive     sheet  █ still spent  ░ recovered
      printing times                 2,244     2,244  ████▎
      moon's orbit                  13,720    13,720  ██████████████████████████
      sun's orbit                    7,845     7,845  ██████████████▉
      moon's phase                   2,072     2,072  ███▉
      calendar                         792       792  █▌
      dawn                           8,971     8,971  █████████████████
      sunrise                        9,436     9,436  █████████████████▉
      sunset                         9,438     9,438  █████████████████▉
      dusk                           8,834     8,834  ████████████████▊
      in all                        63,352    63,352

    Each wait             naive                      sheet
      none                  1% ▎                       1% ▎
      under 1/8 turn       11% ██▎                    11% ██▎
      1/8 to 1/2 turn      35% ███████▎               35% ███████▎
      1/2 to 7/8 turn      35% ███████▍               35% ███████▍
      only just missed     19% ███▉                   19% ███▉

  THE COSTLIEST WAITS
    word place   visits   waited  contents
    2554 39:58 ;    896    27392  variable 0
    3165 49:29 ;    448    22708  variable 0
    2550 39:54 ;    672    21728  variable 0
    3305 51:41 ;    448    17332  variable 0
    2556 39:60 ;    320    14048  variable 0
    3117 48:45 ;    376    13414  variable 0
    3025 47:17 ;    376    11534  variable 0
    3257 50:57 ;    448    10612  variable 0
    2552 39:56 ;    384    10016  variable 0
    3445 53:53 ;    372     9923  variable 0
       4 00:04 ;    143     8866  load 33:02+i next 00:05 (printing times)
    Word times spent waiting: naive 3,611,658, sheet 3,611,658.

  """

test "a sheet that's written by hand can win" with scenarios {
  with_tool(() => {
    write_file(
      "my.sheet",
      "; two constants, each just after its instruction\r\n2278 60:8\r\n"
        + "\t2276\t060:03 ; was 35:36\r\n\r\n; two words trade places\r\n"
        + "  14 00:07 ;    143     4749  halt\r\n7 0:14\r\n2279 60:12\r\n5 61:00\r\n3165 62:50",
    )

    launch = "--year 1969 --month 7 --latitude 28.6 --longitude -80.6 --zone -4"
    expect run_command("{launch} --race my.sheet --worst 3")
      == CommandResult { stdout: winning_report }
  })
}

const winning_report = """
  THE MERIDIAN DRUM COMPUTER
    64 tracks of 64 words, and a revolution every 16ms
    Program: an almanac for 1969 at 28.6°N 80.6°W, GMT-4
    3,774 words, with 2,114 instructions and 20 indexed tables
    Profile: 121,747 visits to the drum, by 5,570 different steps

  THE ALMANAC
    July 1969
    Date         Dawn   Rise    Set   Dusk  Light  Moon tonight
    Tue  1 Jul  06:01  06:28  20:24  20:51  13:56  92% (######) waning gibbous
    Wed  2 Jul  06:02  06:28  20:24  20:51  13:56  84% (#####.) waning gibbous
    Thu  3 Jul  06:02  06:29  20:24  20:51  13:55  75% (#####.) waning gibbous
    Fri  4 Jul  06:02  06:29  20:24  20:51  13:55  65% (####..) waning gibbous
    Sat  5 Jul  06:03  06:30  20:24  20:51  13:54  54% (###...) waning gibbous
    Sun  6 Jul  06:03  06:30  20:24  20:51  13:54  44% (###...) LAST QUARTER 09:20
    Mon  7 Jul  06:04  06:31  20:24  20:50  13:53  34% (##....) waning crescent
    Tue  8 Jul  06:04  06:31  20:24  20:50  13:53  25% (#.....) waning crescent
    Wed  9 Jul  06:05  06:31  20:23  20:50  13:52  17% (#.....) waning crescent
    Thu 10 Jul  06:05  06:32  20:23  20:50  13:51  10% (#.....) waning crescent
    Fri 11 Jul  06:06  06:32  20:23  20:50  13:51   5% (......) waning crescent
    Sat 12 Jul  06:06  06:33  20:23  20:49  13:50   2% (......) waning crescent
    Sun 13 Jul  06:07  06:33  20:23  20:49  13:49   0% (......) waning crescent
    Mon 14 Jul  06:07  06:34  20:22  20:49  13:48   0% (......) NEW MOON 10:14
    Tue 15 Jul  06:08  06:34  20:22  20:48  13:47   2% (......) waxing crescent
    Wed 16 Jul  06:09  06:35  20:22  20:48  13:47   6% (......) waxing crescent
    Thu 17 Jul  06:09  06:35  20:21  20:48  13:46  11% (.....#) waxing crescent
    Fri 18 Jul  06:10  06:36  20:21  20:47  13:45  18% (.....#) waxing crescent
    Sat 19 Jul  06:10  06:37  20:20  20:47  13:44  27% (....##) waxing crescent
    Sun 20 Jul  06:11  06:37  20:20  20:46  13:43  36% (....##) waxing crescent
    Mon 21 Jul  06:11  06:38  20:20  20:46  13:42  46% (...###) waxing crescent
    Tue 22 Jul  06:12  06:38  20:19  20:45  13:41  57% (...###) FIRST QUARTER 08:11
    Wed 23 Jul  06:13  06:39  20:19  20:45  13:40  68% (..####) waxing gibbous
    Thu 24 Jul  06:13  06:39  20:18  20:44  13:39  78% (.#####) waxing gibbous
    Fri 25 Jul  06:14  06:40  20:18  20:43  13:38  87% (.#####) waxing gibbous
    Sat 26 Jul  06:15  06:40  20:17  20:43  13:37  94% (######) waxing gibbous
    Sun 27 Jul  06:15  06:41  20:16  20:42  13:35  99% (######) waxing gibbous
    Mon 28 Jul  06:16  06:42  20:16  20:41  13:34 100% (######) FULL MOON 22:47
    Tue 29 Jul  06:16  06:42  20:15  20:41  13:33  98% (######) waning gibbous
    Wed 30 Jul  06:17  06:43  20:15  20:40  13:32  94% (######) waning gibbous
    Thu 31 Jul  06:18  06:43  20:14  20:39  13:31  87% (#####.) waning gibbous

    Both layouts printed the same 34 lines.

  THE RACE
    0:04:47  naive     ██████████▋                             | 7 Jul
             sheet     ██████████▋                             | 7 Jul

    0:09:35  naive     ████████████████████                    | 15 Jul
             sheet     ████████████████████                    | 15 Jul

    0:14:22  naive     █████████████████████████████▍          | 23 Jul
             sheet     █████████████████████████████▍          | 23 Jul

    0:19:10  naive     █████████████████████████████████████▋  | 30 Jul
             sheet     ████████████████████████████████████████| finished

    0:19:14  naive     ████████████████████████████████████████| finished
             sheet     ████████████████████████████████████████| finished

    The sheet layout is 1.00 times as fast, and wins by 0:00:04.

  WHERE THE REVOLUTIONS WENT
    By cause                         naive     sheet  █ still spent  ░ recovered
      working                        7,819     7,819  █████▍
      waiting for an instruction    37,510    37,797  ██████████████████████████
      waiting for a constant         9,230     9,007  ██████▎
      waiting for a variable        16,943    16,609  ███████████▍
      waiting for a table entry        679       679  ▌
      in all                        72,181    71,911

    By routine                       naive     sheet  █ still spent  ░ recovered
      printing times                 2,495     2,349  ████░
      moon's orbit                  15,469    15,469  ██████████████████████████
      sun's orbit                    8,805     8,805  ██████████████▊
      moon's phase                   2,304     2,304  ███▉
      calendar                         840       840  █▍
      dawn                          10,580    10,580  █████████████████▊
      sunrise                       10,637    10,513  █████████████████▋
      sunset                        10,639    10,639  █████████████████▉
      dusk                          10,412    10,412  █████████████████▌
      in all                        72,181    71,911

    Each wait             naive                      sheet
      none                  1% ▎                       2% ▍
      under 1/8 turn       11% ██▎                    11% ██▎
      1/8 to 1/2 turn      34% ███████▎               34% ███████▏
      1/2 to 7/8 turn      34% ███████▎               34% ███████▏
      only just missed     19% ████                   19% ████▏

  THE COSTLIEST WAITS
    word place   visits   waited  contents
    2554 39:58 ;   1008    30816  variable 0
    2550 39:54 ;    756    24444  variable 0
    3305 51:41 ;    496    19189  variable 0
    Word times spent waiting: naive 4,119,219, sheet 4,101,939.

  """
