[title Porch Light] [4/4] [tempo 96]

[Intro]  | - | [fill: snare] |
[Verse]  |: Left the porch light | on all night |
         [1.] just in case :|
         [2.] you lost your way [fill: toms] |
[Chorus] | Come on | home to me | [repeat twice] [to coda]
[Bridge] [6/8] | Miles and | miles of rain [fill] | [return to the chorus]
[Coda]   [4/4] | [fill: cymbals] Home |
