// Following one source to every output.
import server/scenarios { run_command }
import ../main { Folder, refused, succeeded }
import ./samples {
  band_cables, both_in_ears, broken_loop, church, effect_cables, foyer_cables, pastor_and_talkback,
  talkback_cables,
}

with scenarios

test "a trace follows one source, and exits with 0 even if it stops" {
  report = """
    Pastor in Worship:

      Hall: not heard
        Stops at: the mute of Ch 1, which is on
        Blocked path: Pastor -> Ch 1 -> Main -> Hall
    """
  church.visit(() => {
    expect run_command("trace church worship pastor") == succeeded(report)
    expect run_command("trace church Worship Main")
      == refused(`there is no source called "Main". The sources are Pastor`)
  })
}

test "a trace only warns of leaks for an output that must hear the source" {
  report = """
    Pastor in Sermon:

      Hall: not heard
        Stops at: the send from Ears to Main (scenes/Sermon.txt:6), which is off
        Opening this also leaks: Talkback in Hall, Talkback in Stream
        Blocked path: Pastor -> Ch 1 -> Ears -> Main -> Hall

      Earpieces: heard
        Path: Pastor -> Ch 1 -> Ears -> Earpieces

      Stream: not heard
        Stops at: the send from Ears to Main (scenes/Sermon.txt:6), which is off
        Blocked path: Pastor -> Ch 1 -> Ears -> Main (pre-fader) -> Stream
    """
  folder = Folder(talkback_cables, pastor_and_talkback, [("Sermon.txt", both_in_ears)])
  expect folder.run("trace church Sermon Pastor") == succeeded(report)
}

test "a trace only warns of a loop for an output that must hear the source" {
  report = """
    Pastor in Sermon:

      Hall: not heard
        Stops at: the send from Ears to Main (scenes/Sermon.txt:8), which is off
        Opening this also makes a loop
        Blocked path: Pastor -> Ch 1 -> Ears -> Main -> Hall

      Earpieces: heard
        Path: Pastor -> Ch 1 -> Ears -> Earpieces

      Foyer: not heard
        Stops at: the send from Ears to Main (scenes/Sermon.txt:8), which is off
        Blocked path: Pastor -> Ch 1 -> Ears -> Main -> Foyer
    """
  folder = Folder(foyer_cables, "Hall must hear: Pastor", [("Sermon.txt", broken_loop)])
  expect folder.run("trace church Sermon Pastor") == succeeded(report)
}

test "a trace shows dry paths, and names the effects that a source also goes through" {
  sheet = "Hall, Stream must hear: Singer"
  scene = """
    [Ch 2]
    send: Main
    send: Mix, off
    send: Reverb
    send: Delay
    [Reverb]
    send: Main
    send: Mix
    send: Ears
    [Delay]
    send: Main
    """
  report = """
    Singer in Worship:

      Hall: heard
        Path: Singer -> Ch 2 -> Main -> Hall
        Also through: Delay, Reverb

      Earpieces: heard only through an effect
        Path: Singer -> Ch 2 -> Reverb -> Ears -> Earpieces

      Stream: heard only through an effect
        Path: Singer -> Ch 2 -> Reverb -> Mix -> Stream
        Stops at: the send from Ch 2 to Mix (scenes/Worship.txt:3), which is off
        Blocked path: Singer -> Ch 2 -> Mix -> Stream
    """
  folder = Folder(effect_cables, sheet, [("Worship.txt", scene)])
  expect folder.run("trace church Worship Singer") == succeeded(report)
}

test "a trace only keeps its advice to dry paths for an output that must hear the source" {
  scene = "[Ch 2]\nsend: Reverb, off\n[Reverb]\nsend: Main\nsend: Mix"
  report = """
    Singer in Worship:

      Hall: not heard
        Stops at: Ch 2, which feeds only Reverb
        Only effects lead from there to Main, which is fed by only Reverb

      Earpieces: not heard
        Stops at: Ch 2, which feeds only Reverb
        No cable or send leads from there to Ears, which is fed by nothing

      Stream: not heard
        Stops at: the send from Ch 2 to Reverb (scenes/Worship.txt:2), which is off
        Blocked path: Singer -> Ch 2 -> Reverb -> Mix -> Stream
    """
  folder = Folder(effect_cables, "Hall must hear: Singer", [("Worship.txt", scene)])
  expect folder.run("trace church Worship Singer") == succeeded(report)
}

test "a trace takes no notice of who is away" {
  sheet = "Away: Choir\nHall must hear: Pastor, Choir"
  scene = """
    [Ch 1]
    send: Main
    [Ch 2]
    send: Main, off
    send: Reverb
    send: Ears
    send: Mix
    [Reverb]
    send: Main
    """
  report = """
    Choir in Worship:

      Hall: heard only through an effect
        Path: Choir -> Ch 2 -> Reverb -> Main -> Hall
        Stops at: the send from Ch 2 to Main (scenes/Worship.txt:4), which is off
        Blocked path: Choir -> Ch 2 -> Main -> Hall

      Earpieces: heard
        Path: Choir -> Ch 2 -> Ears -> Earpieces

      Stream: heard
        Path: Choir -> Ch 2 -> Mix -> Stream
    """
  folder = Folder(band_cables, sheet, [("Worship.txt", scene)])
  expect folder.run("trace church Worship Choir") == succeeded(report)
}

test "a trace doesn't mark a private source" {
  cables = """
    mics: Talkback
    channels: Ch 1
    buses: Main, Ears, Mix
    outputs: Hall, Earpieces, Stream
    Talkback -> Ch 1
    Main -> Hall
    Ears -> Earpieces
    Mix -> Stream
    """
  sheet = "Only Earpieces may hear: Talkback"
  scene = """
    [Ch 1]
    muted: yes
    send: Main
    send: Ears, pre-mute
    send: Mix, pre-mute
    [Mix]
    send: Ears
    """
  report = """
    Talkback in Sermon:

      Hall: not heard
        Stops at: the mute of Ch 1, which is on
        Blocked path: Talkback -> Ch 1 -> Main -> Hall

      Earpieces: heard
        Splits into: the send from Ch 1 to Ears (scenes/Sermon.txt:4)
        And: the send from Ch 1 to Mix (scenes/Sermon.txt:5)
        Path: Talkback -> Ch 1 (pre-mute) -> Ears -> Earpieces
          the mute of Ch 1 is on, but Ch 1 feeds Ears from before that
        Another path: Talkback -> Ch 1 (pre-mute) -> Mix -> Ears -> Earpieces
          the mute of Ch 1 is on, but Ch 1 feeds Mix from before that

      Stream: heard
        Path: Talkback -> Ch 1 (pre-mute) -> Mix -> Stream
          the mute of Ch 1 is on, but Ch 1 feeds Mix from before that
    """
  folder = Folder(cables, sheet, [("Sermon.txt", scene)])
  expect folder.run("trace church Sermon Talkback") == succeeded(report)
}
