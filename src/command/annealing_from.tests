// Runs with --from. Each whole report follows the test that prints it.
import server/scenarios { CommandResult, run_command, write_file }
import ../main { with_tool }
import ./racing { losing_sheet }

test "with no moves, annealing from a sheet races the sheet's own layout" with scenarios {
  with_tool(() => {
    write_file(
      "my.sheet",
      "; tuned by hand\n2276 60:03\n2278 60:08\n2279 60:12\n14 00:07\n7 00:14\n5 61:00\n"
        + "3165 62:50\n",
    )

    launch = "--year 1969 --month 7 --latitude 28.6 --longitude -80.6 --zone -4"
    expect run_command("{launch} --from my.sheet --moves 0 --save my.sheet --worst 3")
      == CommandResult { stdout: tuned_by_hand_report }
  })
}

const tuned_by_hand_report = """
  THE MERIDIAN DRUM COMPUTER
    64 tracks of 64 words, and a revolution every 16ms
    Program: an almanac for 1969 at 28.6°N 80.6°W, GMT-4
    3,774 words, with 2,114 instructions and 20 indexed tables
    Profile: 121,747 visits to the drum, by 5,570 different steps

  ANNEALING
    temperature  moves kept  revolutions spent waiting
          naive              ████████████████████████████████████████ 64,363
          sheet              ███████████████████████████████████████▉ 64,093
    Tried 0 moves in 0.0 s. The best layout waits for 64,093 revolutions.

  THE ALMANAC
    July 1969
    Date         Dawn   Rise    Set   Dusk  Light  Moon tonight
    Tue  1 Jul  06:01  06:28  20:24  20:51  13:56  92% (######) waning gibbous
    Wed  2 Jul  06:02  06:28  20:24  20:51  13:56  84% (#####.) waning gibbous
    Thu  3 Jul  06:02  06:29  20:24  20:51  13:55  75% (#####.) waning gibbous
    Fri  4 Jul  06:02  06:29  20:24  20:51  13:55  65% (####..) waning gibbous
    Sat  5 Jul  06:03  06:30  20:24  20:51  13:54  54% (###...) waning gibbous
    Sun  6 Jul  06:03  06:30  20:24  20:51  13:54  44% (###...) LAST QUARTER 09:20
    Mon  7 Jul  06:04  06:31  20:24  20:50  13:53  34% (##....) waning crescent
    Tue  8 Jul  06:04  06:31  20:24  20:50  13:53  25% (#.....) waning crescent
    Wed  9 Jul  06:05  06:31  20:23  20:50  13:52  17% (#.....) waning crescent
    Thu 10 Jul  06:05  06:32  20:23  20:50  13:51  10% (#.....) waning crescent
    Fri 11 Jul  06:06  06:32  20:23  20:50  13:51   5% (......) waning crescent
    Sat 12 Jul  06:06  06:33  20:23  20:49  13:50   2% (......) waning crescent
    Sun 13 Jul  06:07  06:33  20:23  20:49  13:49   0% (......) waning crescent
    Mon 14 Jul  06:07  06:34  20:22  20:49  13:48   0% (......) NEW MOON 10:14
    Tue 15 Jul  06:08  06:34  20:22  20:48  13:47   2% (......) waxing crescent
    Wed 16 Jul  06:09  06:35  20:22  20:48  13:47   6% (......) waxing crescent
    Thu 17 Jul  06:09  06:35  20:21  20:48  13:46  11% (.....#) waxing crescent
    Fri 18 Jul  06:10  06:36  20:21  20:47  13:45  18% (.....#) waxing crescent
    Sat 19 Jul  06:10  06:37  20:20  20:47  13:44  27% (....##) waxing crescent
    Sun 20 Jul  06:11  06:37  20:20  20:46  13:43  36% (....##) waxing crescent
    Mon 21 Jul  06:11  06:38  20:20  20:46  13:42  46% (...###) waxing crescent
    Tue 22 Jul  06:12  06:38  20:19  20:45  13:41  57% (...###) FIRST QUARTER 08:11
    Wed 23 Jul  06:13  06:39  20:19  20:45  13:40  68% (..####) waxing gibbous
    Thu 24 Jul  06:13  06:39  20:18  20:44  13:39  78% (.#####) waxing gibbous
    Fri 25 Jul  06:14  06:40  20:18  20:43  13:38  87% (.#####) waxing gibbous
    Sat 26 Jul  06:15  06:40  20:17  20:43  13:37  94% (######) waxing gibbous
    Sun 27 Jul  06:15  06:41  20:16  20:42  13:35  99% (######) waxing gibbous
    Mon 28 Jul  06:16  06:42  20:16  20:41  13:34 100% (######) FULL MOON 22:47
    Tue 29 Jul  06:16  06:42  20:15  20:41  13:33  98% (######) waning gibbous
    Wed 30 Jul  06:17  06:43  20:15  20:40  13:32  94% (######) waning gibbous
    Thu 31 Jul  06:18  06:43  20:14  20:39  13:31  87% (#####.) waning gibbous

    Both layouts printed the same 34 lines.

  THE RACE
    0:04:47  naive     ██████████▋                             | 7 Jul
             annealed  ██████████▋                             | 7 Jul

    0:09:35  naive     ████████████████████                    | 15 Jul
             annealed  ████████████████████                    | 15 Jul

    0:14:22  naive     █████████████████████████████▍          | 23 Jul
             annealed  █████████████████████████████▍          | 23 Jul

    0:19:10  naive     █████████████████████████████████████▋  | 30 Jul
             annealed  ████████████████████████████████████████| finished

    0:19:14  naive     ████████████████████████████████████████| finished
             annealed  ████████████████████████████████████████| finished

    The annealed layout is 1.00 times as fast, and wins by 0:00:04.

  WHERE THE REVOLUTIONS WENT
    By cause                         naive  annealed  █ still spent  ░ recovered
      working                        7,819     7,819  █████▍
      waiting for an instruction    37,510    37,797  ██████████████████████████
      waiting for a constant         9,230     9,007  ██████▎
      waiting for a variable        16,943    16,609  ███████████▍
      waiting for a table entry        679       679  ▌
      in all                        72,181    71,911

    By routine                       naive  annealed  █ still spent  ░ recovered
      printing times                 2,495     2,349  ████░
      moon's orbit                  15,469    15,469  ██████████████████████████
      sun's orbit                    8,805     8,805  ██████████████▊
      moon's phase                   2,304     2,304  ███▉
      calendar                         840       840  █▍
      dawn                          10,580    10,580  █████████████████▊
      sunrise                       10,637    10,513  █████████████████▋
      sunset                        10,639    10,639  █████████████████▉
      dusk                          10,412    10,412  █████████████████▌
      in all                        72,181    71,911

    Each wait             naive                      annealed
      none                  1% ▎                       2% ▍
      under 1/8 turn       11% ██▎                    11% ██▎
      1/8 to 1/2 turn      34% ███████▎               34% ███████▏
      1/2 to 7/8 turn      34% ███████▎               34% ███████▏
      only just missed     19% ████                   19% ████▏

  THE COSTLIEST WAITS
    word place   visits   waited  contents
    2554 39:58 ;   1008    30816  variable 0
    2550 39:54 ;    756    24444  variable 0
    3305 51:41 ;    496    19189  variable 0
    Word times spent waiting: naive 4,119,219, annealed 4,101,939.

  """

test "a sheet that ties with the naive layout is the one that's raced and saved" with scenarios {
  with_tool(() => {
    write_file("my.sheet", "2554 63:58 ; another track, and the same sector\n")
    expect run_command("--month 2 --from my.sheet --moves 0 --seed 5 --save new.sheet --worst 2")
      == CommandResult { stdout: tied_report }
    expect run_command("--month 3 --race new.sheet --worst 2")
      == CommandResult { stdout: tied_and_raced_again_report }
  })
}

const tied_report = """
  THE MERIDIAN DRUM COMPUTER
    64 tracks of 64 words, and a revolution every 16ms
    Program: an almanac for 1957 at 51.48°N 0°E, GMT+0
    3,774 words, with 2,114 instructions and 20 indexed tables
    Profile: 107,343 visits to the drum, by 5,374 different steps

  ANNEALING
    temperature  moves kept  revolutions spent waiting
          naive              ████████████████████████████████████████ 56,432
          sheet              ████████████████████████████████████████ 56,432
    Tried 0 moves in 0.0 s. The best layout waits for 56,432 revolutions.

  THE ALMANAC
    February 1957
    Date         Dawn   Rise    Set   Dusk  Light  Moon tonight
    Fri  1 Feb  07:03  07:39  16:49  17:25  09:10   4% (......) waxing crescent
    Sat  2 Feb  07:01  07:37  16:51  17:27  09:14   8% (.....#) waxing crescent
    Sun  3 Feb  07:00  07:36  16:53  17:29  09:17  14% (.....#) waxing crescent
    Mon  4 Feb  06:58  07:34  16:55  17:30  09:20  22% (.....#) waxing crescent
    Tue  5 Feb  06:57  07:32  16:56  17:32  09:24  30% (....##) waxing crescent
    Wed  6 Feb  06:55  07:31  16:58  17:34  09:27  40% (....##) waxing crescent
    Thu  7 Feb  06:54  07:29  17:00  17:36  09:31  50% (...###) FIRST QUARTER 23:24
    Fri  8 Feb  06:52  07:27  17:02  17:37  09:35  61% (..####) waxing gibbous
    Sat  9 Feb  06:50  07:26  17:04  17:39  09:38  71% (..####) waxing gibbous
    Sun 10 Feb  06:49  07:24  17:06  17:41  09:42  81% (.#####) waxing gibbous
    Mon 11 Feb  06:47  07:22  17:07  17:42  09:45  89% (.#####) waxing gibbous
    Tue 12 Feb  06:45  07:20  17:09  17:44  09:49  96% (######) waxing gibbous
    Wed 13 Feb  06:44  07:18  17:11  17:46  09:53  99% (######) waxing gibbous
    Thu 14 Feb  06:42  07:16  17:13  17:48  09:56 100% (######) FULL MOON 16:37
    Fri 15 Feb  06:40  07:15  17:15  17:49  10:00  97% (######) waning gibbous
    Sat 16 Feb  06:38  07:13  17:17  17:51  10:04  92% (######) waning gibbous
    Sun 17 Feb  06:36  07:11  17:18  17:53  10:08  85% (#####.) waning gibbous
    Mon 18 Feb  06:34  07:09  17:20  17:54  10:12  76% (#####.) waning gibbous
    Tue 19 Feb  06:33  07:07  17:22  17:56  10:15  66% (####..) waning gibbous
    Wed 20 Feb  06:31  07:05  17:24  17:58  10:19  55% (###...) waning gibbous
    Thu 21 Feb  06:29  07:03  17:26  18:00  10:23  45% (###...) LAST QUARTER 12:20
    Fri 22 Feb  06:27  07:01  17:27  18:01  10:27  35% (##....) waning crescent
    Sat 23 Feb  06:25  06:59  17:29  18:03  10:31  26% (#.....) waning crescent
    Sun 24 Feb  06:23  06:56  17:31  18:05  10:35  18% (#.....) waning crescent
    Mon 25 Feb  06:21  06:54  17:33  18:07  10:38  12% (#.....) waning crescent
    Tue 26 Feb  06:19  06:52  17:35  18:08  10:42   6% (......) waning crescent
    Wed 27 Feb  06:17  06:50  17:36  18:10  10:46   3% (......) waning crescent
    Thu 28 Feb  06:15  06:48  17:38  18:12  10:50   0% (......) waning crescent

    Both layouts printed the same 31 lines.

  THE RACE
    0:04:13  naive     ██████████▍                             | 6 Feb
             annealed  ██████████▍                             | 6 Feb

    0:08:26  naive     ███████████████████▍                    | 13 Feb
             annealed  ███████████████████▍                    | 13 Feb

    0:12:40  naive     ████████████████████████████▍           | 20 Feb
             annealed  ████████████████████████████▍           | 20 Feb

    0:16:53  naive     ████████████████████████████████████████| finished
             annealed  ████████████████████████████████████████| finished

    It's a dead heat.

  WHERE THE REVOLUTIONS WENT
    By cause                         naive  annealed  █ still spent  ░ recovered
      working                        6,920     6,920  █████▌
      waiting for an instruction    32,588    32,588  ██████████████████████████
      waiting for a constant         8,094     8,094  ██████▌
      waiting for a variable        15,100    15,100  ████████████
      waiting for a table entry        650       650  ▌
      in all                        63,352    63,352

    By routine                       naive  annealed  █ still spent  ░ recovered
      printing times                 2,244     2,244  ████▎
      moon's orbit                  13,720    13,720  ██████████████████████████
      sun's orbit                    7,845     7,845  ██████████████▉
      moon's phase                   2,072     2,072  ███▉
      calendar                         792       792  █▌
      dawn                           8,971     8,971  █████████████████
      sunrise                        9,436     9,436  █████████████████▉
      sunset                         9,438     9,438  █████████████████▉
      dusk                           8,834     8,834  ████████████████▊
      in all                        63,352    63,352

    Each wait             naive                      annealed
      none                  1% ▎                       1% ▎
      under 1/8 turn       11% ██▎                    11% ██▎
      1/8 to 1/2 turn      35% ███████▎               35% ███████▎
      1/2 to 7/8 turn      35% ███████▍               35% ███████▍
      only just missed     19% ███▉                   19% ███▉

  THE COSTLIEST WAITS
    word place   visits   waited  contents
    2554 63:58 ;    896    27392  variable 0
    3165 49:29 ;    448    22708  variable 0
    Word times spent waiting: naive 3,611,658, annealed 3,611,658.

  """

const tied_and_raced_again_report = """
  THE MERIDIAN DRUM COMPUTER
    64 tracks of 64 words, and a revolution every 16ms
    Program: an almanac for 1957 at 51.48°N 0°E, GMT+0
    3,774 words, with 2,114 instructions and 20 indexed tables
    Profile: 118,616 visits to the drum, by 5,629 different steps

  THE ALMANAC
    March 1957
    Date         Dawn   Rise    Set   Dusk  Light  Moon tonight
    Fri  1 Mar  06:12  06:46  17:40  18:13  10:54   0% (......) NEW MOON 16:13
    Sat  2 Mar  06:10  06:44  17:42  18:15  10:58   2% (......) waxing crescent
    Sun  3 Mar  06:08  06:42  17:43  18:17  11:02   5% (......) waxing crescent
    Mon  4 Mar  06:06  06:39  17:45  18:19  11:06  10% (.....#) waxing crescent
    Tue  5 Mar  06:04  06:37  17:47  18:20  11:10  17% (.....#) waxing crescent
    Wed  6 Mar  06:02  06:35  17:49  18:22  11:14  25% (.....#) waxing crescent
    Thu  7 Mar  06:00  06:33  17:50  18:24  11:18  34% (....##) waxing crescent
    Fri  8 Mar  05:57  06:31  17:52  18:25  11:22  45% (...###) waxing crescent
    Sat  9 Mar  05:55  06:28  17:54  18:27  11:26  56% (...###) FIRST QUARTER 11:51
    Sun 10 Mar  05:53  06:26  17:56  18:29  11:29  67% (..####) waxing gibbous
    Mon 11 Mar  05:51  06:24  17:57  18:30  11:33  77% (.#####) waxing gibbous
    Tue 12 Mar  05:49  06:22  17:59  18:32  11:37  86% (.#####) waxing gibbous
    Wed 13 Mar  05:46  06:19  18:01  18:34  11:41  93% (######) waxing gibbous
    Thu 14 Mar  05:44  06:17  18:02  18:36  11:45  98% (######) waxing gibbous
    Fri 15 Mar  05:42  06:15  18:04  18:37  11:49 100% (######) waxing gibbous
    Sat 16 Mar  05:40  06:13  18:06  18:39  11:53  99% (######) FULL MOON 02:22
    Sun 17 Mar  05:37  06:10  18:07  18:41  11:57  95% (######) waning gibbous
    Mon 18 Mar  05:35  06:08  18:09  18:42  12:01  89% (#####.) waning gibbous
    Tue 19 Mar  05:33  06:06  18:11  18:44  12:05  81% (#####.) waning gibbous
    Wed 20 Mar  05:30  06:04  18:13  18:46  12:09  72% (####..) waning gibbous
    Thu 21 Mar  05:28  06:01  18:14  18:48  12:13  62% (####..) waning gibbous
    Fri 22 Mar  05:26  05:59  18:16  18:49  12:17  52% (###...) waning gibbous
    Sat 23 Mar  05:23  05:57  18:18  18:51  12:21  42% (###...) LAST QUARTER 05:06
    Sun 24 Mar  05:21  05:54  18:19  18:53  12:25  33% (##....) waning crescent
    Mon 25 Mar  05:19  05:52  18:21  18:55  12:29  24% (#.....) waning crescent
    Tue 26 Mar  05:16  05:50  18:23  18:56  12:33  17% (#.....) waning crescent
    Wed 27 Mar  05:14  05:48  18:24  18:58  12:37  10% (#.....) waning crescent
    Thu 28 Mar  05:12  05:45  18:26  19:00  12:41   5% (......) waning crescent
    Fri 29 Mar  05:09  05:43  18:28  19:01  12:45   2% (......) waning crescent
    Sat 30 Mar  05:07  05:41  18:29  19:03  12:49   0% (......) waning crescent
    Sun 31 Mar  05:05  05:39  18:31  19:05  12:53   0% (......) NEW MOON 09:20

    Both layouts printed the same 34 lines.

  THE RACE
    0:04:40  naive     ██████████▋                             | 7 Mar
             sheet     ██████████▋                             | 7 Mar

    0:09:20  naive     ████████████████████                    | 15 Mar
             sheet     ████████████████████                    | 15 Mar

    0:14:00  naive     █████████████████████████████▍          | 23 Mar
             sheet     █████████████████████████████▍          | 23 Mar

    0:18:40  naive     ████████████████████████████████████████| finished
             sheet     ████████████████████████████████████████| finished

    It's a dead heat.

  WHERE THE REVOLUTIONS WENT
    By cause                         naive     sheet  █ still spent  ░ recovered
      working                        7,629     7,629  █████▌
      waiting for an instruction    36,058    36,058  ██████████████████████████
      waiting for a constant         9,024     9,024  ██████▌
      waiting for a variable        16,603    16,603  ████████████
      waiting for a table entry        717       717  ▌
      in all                        70,031    70,031

    By routine                       naive     sheet  █ still spent  ░ recovered
      printing times                 2,514     2,514  ████▏
      moon's orbit                  15,874    15,874  ██████████████████████████
      sun's orbit                    8,644     8,644  ██████████████▏
      moon's phase                   2,321     2,321  ███▊
      calendar                         870       870  █▍
      dawn                           9,997     9,997  ████████████████▍
      sunrise                        9,841     9,841  ████████████████▏
      sunset                         9,925     9,925  ████████████████▎
      dusk                          10,045    10,045  ████████████████▌
      in all                        70,031    70,031

    Each wait             naive                      sheet
      none                  1% ▎                       1% ▎
      under 1/8 turn       11% ██▎                    11% ██▎
      1/8 to 1/2 turn      34% ███████▎               34% ███████▎
      1/2 to 7/8 turn      35% ███████▎               35% ███████▎
      only just missed     19% ███▉                   19% ███▉

  THE COSTLIEST WAITS
    word place   visits   waited  contents
    2554 63:58 ;   1036    31672  variable 0
    2550 39:54 ;    777    25123  variable 0
    Word times spent waiting: naive 3,993,788, sheet 3,993,788.

  """

test "a sheet that loses gives way to the naive layout, which is raced and saved" with scenarios {
  with_tool(() => {
    write_file("my.sheet", losing_sheet)
    for saving in ["", " --save my.sheet"] {
      expect run_command("--month 2 --from my.sheet --moves 0{saving}")
        == CommandResult { stdout: gave_way_report }
    }

    expect run_command("--month 2 --race my.sheet --save lost/new.sheet") == CommandResult {
      exit_code: 1,
      stdout: gave_way_and_raced_again_report,
      stderr: "drumrace: can't write the sheet \"lost/new.sheet\": no such file or folder\n",
    }
  })
}

const gave_way_report = """
  THE MERIDIAN DRUM COMPUTER
    64 tracks of 64 words, and a revolution every 16ms
    Program: an almanac for 1957 at 51.48°N 0°E, GMT+0
    3,774 words, with 2,114 instructions and 20 indexed tables
    Profile: 107,343 visits to the drum, by 5,374 different steps

  ANNEALING
    temperature  moves kept  revolutions spent waiting
          naive              ████████████████████████████████████████ 56,432
          sheet              ████████████████████████████████████████ 56,530
    Tried 0 moves in 0.0 s. The best layout waits for 56,432 revolutions.

  THE ALMANAC
    February 1957
    Date         Dawn   Rise    Set   Dusk  Light  Moon tonight
    Fri  1 Feb  07:03  07:39  16:49  17:25  09:10   4% (......) waxing crescent
    Sat  2 Feb  07:01  07:37  16:51  17:27  09:14   8% (.....#) waxing crescent
    Sun  3 Feb  07:00  07:36  16:53  17:29  09:17  14% (.....#) waxing crescent
    Mon  4 Feb  06:58  07:34  16:55  17:30  09:20  22% (.....#) waxing crescent
    Tue  5 Feb  06:57  07:32  16:56  17:32  09:24  30% (....##) waxing crescent
    Wed  6 Feb  06:55  07:31  16:58  17:34  09:27  40% (....##) waxing crescent
    Thu  7 Feb  06:54  07:29  17:00  17:36  09:31  50% (...###) FIRST QUARTER 23:24
    Fri  8 Feb  06:52  07:27  17:02  17:37  09:35  61% (..####) waxing gibbous
    Sat  9 Feb  06:50  07:26  17:04  17:39  09:38  71% (..####) waxing gibbous
    Sun 10 Feb  06:49  07:24  17:06  17:41  09:42  81% (.#####) waxing gibbous
    Mon 11 Feb  06:47  07:22  17:07  17:42  09:45  89% (.#####) waxing gibbous
    Tue 12 Feb  06:45  07:20  17:09  17:44  09:49  96% (######) waxing gibbous
    Wed 13 Feb  06:44  07:18  17:11  17:46  09:53  99% (######) waxing gibbous
    Thu 14 Feb  06:42  07:16  17:13  17:48  09:56 100% (######) FULL MOON 16:37
    Fri 15 Feb  06:40  07:15  17:15  17:49  10:00  97% (######) waning gibbous
    Sat 16 Feb  06:38  07:13  17:17  17:51  10:04  92% (######) waning gibbous
    Sun 17 Feb  06:36  07:11  17:18  17:53  10:08  85% (#####.) waning gibbous
    Mon 18 Feb  06:34  07:09  17:20  17:54  10:12  76% (#####.) waning gibbous
    Tue 19 Feb  06:33  07:07  17:22  17:56  10:15  66% (####..) waning gibbous
    Wed 20 Feb  06:31  07:05  17:24  17:58  10:19  55% (###...) waning gibbous
    Thu 21 Feb  06:29  07:03  17:26  18:00  10:23  45% (###...) LAST QUARTER 12:20
    Fri 22 Feb  06:27  07:01  17:27  18:01  10:27  35% (##....) waning crescent
    Sat 23 Feb  06:25  06:59  17:29  18:03  10:31  26% (#.....) waning crescent
    Sun 24 Feb  06:23  06:56  17:31  18:05  10:35  18% (#.....) waning crescent
    Mon 25 Feb  06:21  06:54  17:33  18:07  10:38  12% (#.....) waning crescent
    Tue 26 Feb  06:19  06:52  17:35  18:08  10:42   6% (......) waning crescent
    Wed 27 Feb  06:17  06:50  17:36  18:10  10:46   3% (......) waning crescent
    Thu 28 Feb  06:15  06:48  17:38  18:12  10:50   0% (......) waning crescent

    Both layouts printed the same 31 lines.

  THE RACE
    0:04:13  naive     ██████████▍                             | 6 Feb
             annealed  ██████████▍                             | 6 Feb

    0:08:26  naive     ███████████████████▍                    | 13 Feb
             annealed  ███████████████████▍                    | 13 Feb

    0:12:40  naive     ████████████████████████████▍           | 20 Feb
             annealed  ████████████████████████████▍           | 20 Feb

    0:16:53  naive     ████████████████████████████████████████| finished
             annealed  ████████████████████████████████████████| finished

    It's a dead heat.

  WHERE THE REVOLUTIONS WENT
    By cause                         naive  annealed  █ still spent  ░ recovered
      working                        6,920     6,920  █████▌
      waiting for an instruction    32,588    32,588  ██████████████████████████
      waiting for a constant         8,094     8,094  ██████▌
      waiting for a variable        15,100    15,100  ████████████
      waiting for a table entry        650       650  ▌
      in all                        63,352    63,352

    By routine                       naive  annealed  █ still spent  ░ recovered
      printing times                 2,244     2,244  ████▎
      moon's orbit                  13,720    13,720  ██████████████████████████
      sun's orbit                    7,845     7,845  ██████████████▉
      moon's phase                   2,072     2,072  ███▉
      calendar                         792       792  █▌
      dawn                           8,971     8,971  █████████████████
      sunrise                        9,436     9,436  █████████████████▉
      sunset                         9,438     9,438  █████████████████▉
      dusk                           8,834     8,834  ████████████████▊
      in all                        63,352    63,352

    Each wait             naive                      annealed
      none                  1% ▎                       1% ▎
      under 1/8 turn       11% ██▎                    11% ██▎
      1/8 to 1/2 turn      35% ███████▎               35% ███████▎
      1/2 to 7/8 turn      35% ███████▍               35% ███████▍
      only just missed     19% ███▉                   19% ███▉

  """

const gave_way_and_raced_again_report = """
  THE MERIDIAN DRUM COMPUTER
    64 tracks of 64 words, and a revolution every 16ms
    Program: an almanac for 1957 at 51.48°N 0°E, GMT+0
    3,774 words, with 2,114 instructions and 20 indexed tables
    Profile: 107,343 visits to the drum, by 5,374 different steps

  THE ALMANAC
    February 1957
    Date         Dawn   Rise    Set   Dusk  Light  Moon tonight
    Fri  1 Feb  07:03  07:39  16:49  17:25  09:10   4% (......) waxing crescent
    Sat  2 Feb  07:01  07:37  16:51  17:27  09:14   8% (.....#) waxing crescent
    Sun  3 Feb  07:00  07:36  16:53  17:29  09:17  14% (.....#) waxing crescent
    Mon  4 Feb  06:58  07:34  16:55  17:30  09:20  22% (.....#) waxing crescent
    Tue  5 Feb  06:57  07:32  16:56  17:32  09:24  30% (....##) waxing crescent
    Wed  6 Feb  06:55  07:31  16:58  17:34  09:27  40% (....##) waxing crescent
    Thu  7 Feb  06:54  07:29  17:00  17:36  09:31  50% (...###) FIRST QUARTER 23:24
    Fri  8 Feb  06:52  07:27  17:02  17:37  09:35  61% (..####) waxing gibbous
    Sat  9 Feb  06:50  07:26  17:04  17:39  09:38  71% (..####) waxing gibbous
    Sun 10 Feb  06:49  07:24  17:06  17:41  09:42  81% (.#####) waxing gibbous
    Mon 11 Feb  06:47  07:22  17:07  17:42  09:45  89% (.#####) waxing gibbous
    Tue 12 Feb  06:45  07:20  17:09  17:44  09:49  96% (######) waxing gibbous
    Wed 13 Feb  06:44  07:18  17:11  17:46  09:53  99% (######) waxing gibbous
    Thu 14 Feb  06:42  07:16  17:13  17:48  09:56 100% (######) FULL MOON 16:37
    Fri 15 Feb  06:40  07:15  17:15  17:49  10:00  97% (######) waning gibbous
    Sat 16 Feb  06:38  07:13  17:17  17:51  10:04  92% (######) waning gibbous
    Sun 17 Feb  06:36  07:11  17:18  17:53  10:08  85% (#####.) waning gibbous
    Mon 18 Feb  06:34  07:09  17:20  17:54  10:12  76% (#####.) waning gibbous
    Tue 19 Feb  06:33  07:07  17:22  17:56  10:15  66% (####..) waning gibbous
    Wed 20 Feb  06:31  07:05  17:24  17:58  10:19  55% (###...) waning gibbous
    Thu 21 Feb  06:29  07:03  17:26  18:00  10:23  45% (###...) LAST QUARTER 12:20
    Fri 22 Feb  06:27  07:01  17:27  18:01  10:27  35% (##....) waning crescent
    Sat 23 Feb  06:25  06:59  17:29  18:03  10:31  26% (#.....) waning crescent
    Sun 24 Feb  06:23  06:56  17:31  18:05  10:35  18% (#.....) waning crescent
    Mon 25 Feb  06:21  06:54  17:33  18:07  10:38  12% (#.....) waning crescent
    Tue 26 Feb  06:19  06:52  17:35  18:08  10:42   6% (......) waning crescent
    Wed 27 Feb  06:17  06:50  17:36  18:10  10:46   3% (......) waning crescent
    Thu 28 Feb  06:15  06:48  17:38  18:12  10:50   0% (......) waning crescent

    Both layouts printed the same 31 lines.

  THE RACE
    0:04:13  naive     ██████████▍                             | 6 Feb
             sheet     ██████████▍                             | 6 Feb

    0:08:26  naive     ███████████████████▍                    | 13 Feb
             sheet     ███████████████████▍                    | 13 Feb

    0:12:40  naive     ████████████████████████████▍           | 20 Feb
             sheet     ████████████████████████████▍           | 20 Feb

    0:16:53  naive     ████████████████████████████████████████| finished
             sheet     ████████████████████████████████████████| finished

    It's a dead heat.

  WHERE THE REVOLUTIONS WENT
    By cause                         naive     sheet  █ still spent  ░ recovered
      working                        6,920     6,920  █████▌
      waiting for an instruction    32,588    32,588  ██████████████████████████
      waiting for a constant         8,094     8,094  ██████▌
      waiting for a variable        15,100    15,100  ████████████
      waiting for a table entry        650       650  ▌
      in all                        63,352    63,352

    By routine                       naive     sheet  █ still spent  ░ recovered
      printing times                 2,244     2,244  ████▎
      moon's orbit                  13,720    13,720  ██████████████████████████
      sun's orbit                    7,845     7,845  ██████████████▉
      moon's phase                   2,072     2,072  ███▉
      calendar                         792       792  █▌
      dawn                           8,971     8,971  █████████████████
      sunrise                        9,436     9,436  █████████████████▉
      sunset                         9,438     9,438  █████████████████▉
      dusk                           8,834     8,834  ████████████████▊
      in all                        63,352    63,352

    Each wait             naive                      sheet
      none                  1% ▎                       1% ▎
      under 1/8 turn       11% ██▎                    11% ██▎
      1/8 to 1/2 turn      35% ███████▎               35% ███████▎
      1/2 to 7/8 turn      35% ███████▍               35% ███████▍
      only just missed     19% ███▉                   19% ███▉

  """
