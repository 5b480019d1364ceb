[Ch 1]
muted: yes
send: Main
send: Stream mix, pre-fader

[Ch 2]
fader: -3
send: Main
send: Ears, pre-fader
send: Stream mix, pre-fader, -3

[Ch 3]
fader: -6
send: Main
send: Stream mix, pre-fader, -6

[Ch 4]
send: Main
send: Ears, pre-fader, -6
send: Stream mix

[Ch 5]
send: Main
send: Stream mix

[Ch 6]
fader: off
send: Ears, pre-fader

[group: Band]
members: Ch 4, Ch 5
fader: -5
