import ./example
import ./plaza { Plaza }
import ./testing/drawn_plazas { solved_example }

test "the whole sheet" {
  // A stronger or weaker speaker gives the same sound at another step.
  var plaza = solved_example()
  plaza.groups[1].speaker.power = 104
  plaza.groups[2].speaker.power = 90
  expect of(Survey.of(plaza)) == """
    SHARING THE DANCE PLAZA

    Set each dial to this step, out of 20. Places are in meters east and south
    of the map's north-west corner.

    Speaker        Dial  Place   Facing   Power
    A Fan dance      10  15, 11  west    100 dB
    B Tango           8  27, 11  east    104 dB
    C Drum yangge    15  21, 23  south    90 dB

        0         10        20        30        40
      0 · · · · #1· · · · · · · · · · · #2· · · · ·   #1 Block 1, #2 Block 2
        · · · · · · · · · · · · · · · · · · · · · ·
        · · · · · · · · · · · · · · · · · · · · · ·
        · · · · · · · · · · · · · · · · · · · · · ·
        · · · a a a a · · · · · · · b b b b · · · ·
     10 · · · a a a a A←· · · · · B→b b b b · · · ·   A Fan dance, B Tango
        · · · a a a a · · · · · · · b b b b · · · ·
        · · · a*a a a · · · · · · · b b b b*· · · ·
        · · · · · · · · · · · · · · · · · · · · · ·
        · · · · · · · · · · · · · · · · · · · · · ·
     20 · · · · · · · · · · · · · · · · · · · · · ·
        · · · · · · · · · · C↓· · · · · · · · · · ·   C Drum yangge
        · · · · · · · · c*c c c c · · · · · · · · #3  #3 Mrs. Wu
        · · · · · · · · c c c c c · · · · · · · · ·
        · · · · · · · · c c c c c · · · · · · · · ·
     30 · · · · · · · · · · · · · · · · · · · · · ·
        #4· · · · · · · · · · · · · · · · · · · · ·   #4 Clinic
        · · · · · · · · · · · · · · · · · · · · · ·
        · · · · · · · · · · · · · · · · · · · · · ·

    A→ speaker and the way it faces   a dancing area   * worst spot   #1 window

    With the street at 50 dB, each song is this far above the rest.

    Group          From    To      Worst spot    Lead  Margin
    A Fan dance    6, 8    14, 16  6, 16       6.8 dB    6 dB
    B Tango        28, 8   36, 16  36, 16      6.8 dB    6 dB
    C Drum yangge  16, 24  26, 30  16, 24      6.7 dB    6 dB

    Window      Place     Music  Limit
    #1 Block 1  9, 1    56.2 dB  60 dB
    #2 Block 2  33, 1   56.2 dB  60 dB
    #3 Mrs. Wu  43, 25  53.6 dB  55 dB
    #4 Clinic   1, 33   52.6 dB  55 dB

    """
}

test "only an accepted plan has a sheet" {
  var too_loud = solved_example()
  too_loud.windows[0].limit = 55
  expect of(Survey.of(each(too_loud, example.plaza(), Plaza {}))) is none
}
