# The music director's microphone is for the band alone.
Only Earpieces may hear: Talkback
Too quiet below: -40

[Worship]
Hall, Stream must hear: Lead vocal, Choir, Keyboard, Talking drum
Earpieces must hear: Lead vocal, Keyboard, Talkback
# Pastor is still in the vestry, with his microphone on.
Nobody may hear: Pastor

[Sermon]
Hall, Earpieces, Stream must hear: Pastor
Hall, Stream must hear: Keyboard
