# This scene has some mistakes, to show what the report looks like.
[Ch 1]
send: Main
send: Ears, pre-fader, -10
send: Stream mix, pre-fader

[Ch 4]
fader: -20
send: Main
send: Stream mix, pre-mute, -20

[Ch 6]
fader: off
send: Ears, pre-fader
send: Stream mix, pre-fader

[Main]
send: Stream mix, -10

[Reverb]
send: Reverb, -12

[group: Band]
members: Ch 4, Ch 5
muted: yes
