// The cable lists, sheets and scenes that several files of cases share.
import ../main { Folder }

pub const pastor_cables =
  "mics: Pastor\nchannels: Ch 1\nbuses: Main\noutputs: Hall\nPastor -> Ch 1\nMain -> Hall"

pub const church = Folder {
  cables: pastor_cables,
  sheet: "Hall must hear: Pastor",
  scenes: [
    ("Sermon.txt", "[Ch 1]\nsend: Main"),
    ("Vigil.scn", ""),
    ("Worship.txt", "[Ch 1]\nsend: Main\nmuted: yes"),
  ],
}

pub const talkback_cables = """
  mics: Pastor, Choir, Talkback
  channels: Ch 1, Ch 2, Ch 3
  buses: Main, Ears, Reverb
  outputs: Hall, Earpieces, Stream
  Pastor -> Ch 1
  Choir -> Ch 2
  Talkback -> Ch 3
  Main -> Hall
  Ears -> Earpieces
  Main, pre-fader -> Stream
  """

pub const effect_cables = """
  mics: Pastor, Singer, Talkback
  channels: Ch 1, Ch 2, Ch 3
  buses: Main, Ears, Mix, Vocals, Reverb, Delay
  outputs: Hall, Earpieces, Stream
  effects: Delay, Reverb
  Pastor -> Ch 1
  Singer -> Ch 2
  Talkback -> Ch 3
  Main -> Hall
  Ears -> Earpieces
  Mix -> Stream
  """

pub const band_cables = """
  mics: Pastor, Choir, Drums, Talkback
  channels: Ch 1, Ch 2, Ch 3, Ch 4
  buses: Main, Ears, Mix, Reverb
  outputs: Hall, Earpieces, Stream
  effects: Reverb
  Pastor -> Ch 1
  Choir -> Ch 2
  Drums -> Ch 3
  Talkback -> Ch 4
  Main -> Hall
  Ears -> Earpieces
  Mix -> Stream
  """

pub const foyer_cables = """
  mics: Pastor, Talkback
  channels: Ch 1, Ch 2
  buses: Main, Ears
  outputs: Hall, Earpieces, Foyer
  Pastor -> Ch 1
  Talkback -> Ch 2
  Main -> Hall
  Ears -> Earpieces
  Main -> Foyer
  """

pub const private_talkback = "Only Earpieces may hear: Talkback"
pub const talkback_in_ears = "[Ch 3]\nsend: Ears"
pub const talkback_in_main = "[Ch 3]\nsend: Main"

pub const pastor_and_talkback = "{private_talkback}\nHall must hear: Pastor"

pub const both_in_ears = "[Ch 1]\nsend: Ears\n[Ch 3]\nsend: Ears\n[Ears]\nsend: Main, off"

pub const broken_loop =
  "[Ch 1]\nsend: Ears\n[Ch 2]\nsend: Ears\n[Main]\nsend: Ears\n[Ears]\nsend: Main, off"

pub const in_both_mixes = "send: Main\nsend: Mix"
pub const muted_in_both_mixes = "muted: yes\n{in_both_mixes}"

// A scene that is good for the pastor and the talkback, with these settings for the other two.
pub fn band_scene(choir: Str, drums: Str) -> Text {
  "[Ch 1]\n{in_both_mixes}\n[Ch 2]\n{choir}\n[Ch 3]\n{drums}\n[Ch 4]\nsend: Ears\n"
}

pub const private_sermon = "Sermon: ok (checked 0 must hear, 2 must not hear)"
