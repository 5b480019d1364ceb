# Everything has to be named here before a cable, a scene or the sheet can use it.
mics: Pastor, Lead vocal, Choir, Talkback
sources: Keyboard, Talking drum
sockets: Stage 1, Stage 2, Stage 3, Stage 4, Radio receiver, Hall amp, Laptop
channels: Ch 1, Ch 2, Ch 3, Ch 4, Ch 5, Ch 6
buses: Main, Ears, Stream mix, Reverb
outputs: Hall, Earpieces, Stream
effects: Reverb

Pastor -> Radio receiver -> Ch 1
Lead vocal -> Stage 1 -> Ch 2
Choir -> Stage 2 -> Ch 3
Keyboard -> Stage 3 -> Ch 4
Talking drum -> Stage 4 -> Ch 5
Talkback -> Ch 6

Main -> Hall amp -> Hall
Ears -> Earpieces
Stream mix -> Laptop -> Stream
