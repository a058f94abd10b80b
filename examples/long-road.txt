[title Long Road]

[Verse 1] | Left the light | on all night |
[Chorus]  | [fill] Come on | home to me |
[Verse 2] | Miles of rain |
[Chorus]
[Bridge]  [6/8] [tempo 90] | So far away |
[Chorus x2]
[Outro]   | Home |
