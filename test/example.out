Sermon: 4 problems (checked 5 must hear, 2 must not hear)

  LEAK: Stream hears Talkback, but must not (sheet.txt:2)
    Gets through at: the send from Ch 6 to Stream mix (scenes/Sermon.txt:15)
    Path: Talkback -> Ch 6 (pre-fader) -> Stream mix -> Laptop -> Stream
      the fader of Ch 6 is off, but Ch 6 feeds Stream mix from before that

  MISSING: Hall must hear Keyboard, but doesn't (sheet.txt:13)
    Stops at: the mute of group Band, which is on
    Blocked path: Keyboard -> Stage 3 -> Ch 4 -> Main -> Hall amp -> Hall

  DOUBLED: Stream hears Pastor by more than one path
    Splits into: the send from Ch 1 to Stream mix (scenes/Sermon.txt:5)
    And: the send from Ch 1 to Main (scenes/Sermon.txt:3)
    Path: Pastor -> Radio receiver -> Ch 1 (pre-fader) -> Stream mix -> Laptop -> Stream
    Another path: Pastor -> Radio receiver -> Ch 1 -> Main -> Stream mix -> Laptop -> Stream

  LOOP: Reverb -> Reverb
    Through: the send from Reverb to Reverb (scenes/Sermon.txt:21)

Worship: ok (checked 11 must hear, 5 must not hear)
