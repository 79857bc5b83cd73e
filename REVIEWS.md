# Reviews

## 2027-01-09, at 966121f

Times are seconds from the world's first step, and the page opens at 13. Leaves count from 0. A window of 1280 by 800 opens on seed 1 at 1.6.

### Bugs

**1. A ring of seven or eight seams is no room while a leaf inside it hangs by one seam.** This one is minor: it costs a rose window for up to half a minute.

- **Input:** open the page at 1280 by 800, press 0 to see the whole canopy, and leave it alone until 570. Leaves 15, 36, 35, 33, 32, 43 and 44 are joined in a ring by seven finished seams. Leaf 34 has grown back inside it, and has had a finished seam, to leaf 32, since 567.
- **Right answer:** a room, with its rose window. README.md says that "a ring of up to eight seams encloses a room", and that a ring round a hole is no room only "until the new leaf has a finished seam".
- **What it did:** the ring shows plain sky, around the pixel (470, 480), and Rooms leaves it out, reading 56. It stays so until 585. In that town's first half hour this happens ten times, for up to 23 seconds. It happened in each of five other canopies too.

### For the owner to decide

1. **Should a gust bring down a leaf that has ants?** The ticket says that every turning leaf falls at the height. README.md has such a leaf hang on, and the program does as README.md says.
   - In a grown town that's nearly every leaf. I pruned each of seed 1's leaves in turn and blew a gust. At 150, 27 of 54 fell at the height, and at 400 only 5. The rest fell within four seconds more.
   - A gust can save a leaf that would have fallen. In seed 1 at 1.6, prune leaf 41 at 30. With no gust it falls at 63. With a gust at 30, its one ant is stranded, and the leaf is green again at 93.5 without having fallen.
   - For that whole minute it looks like a leaf that has just begun to turn, but a dab on it does nothing, and nothing says why. The help says "To save a leaf that's turning, dab honeydew on it."
2. **Is a ring a room when its leaves have closed over the space inside it?** README.md makes no exception, but the program doesn't count one. Left alone, seed 1 at 1.6 has the ring 30, 35, 37 uncounted from 1358 to 1784. The ring 0, 1, 2 stops being a room and starts again four times between 1454 and 1482, with no seam changing, so the count of rooms flickers.

### What I tried, and found nothing wrong in

- The project's audit, which also tries the proved rules, on six new canopies from 0.5 to 2.2, each for 15 minutes of random bends, dabs, pruning and gusts.
- Three towns left alone for three hours each, with no panic. In the one whose figures I read, at least 48 of its 55 leaves were joined at every tenth minute.
- Twelve towns with ten minutes of hard bends, constant gusts and pruning round the nest. Each had 40 leaves or more joined again within six minutes.
- Eight half hours with a leaf pruned every 15 seconds once the town had grown, looking for a rose window over a hole.
- On the page: pictures of a flurry of six leaves, keys behind the help, scrolling the help by the arrows, one refusal eight times over, turning a phone, windows from 1 by 1 to 3000 by 40, and 300 random steps.

I had only a software GPU, so a real one is still untried.

## 2027-01-09, again, at 6389d97

The code is the same as above, so this review looked elsewhere. Times and leaves are counted in the same way.

### Bugs

**1. A second finger doesn't let go of a twig when it lands.** This one is very minor, since a real finger seldom stays quite still.

- **Input:** open the page at 800 by 500 with a touch screen. Put a finger down at (400, 250) and drag it to (460, 250), which bends a twig. Put a second finger down at (100, 250), and keep both still.
- **Right answer:** the twig springs back. README.md says that "a second finger or a new press lets it go".
- **What it did:** four seconds of the world's time later, the twig was still bent and lit. It let go once the second finger had moved by a pixel.

### For the owner to decide

1. **Should the camera stop following while B holds a twig that shows no sign of it?** Open the page at 800 by 500, and press B once. The ring appears, but no twig lights up until the ring moves. Four minutes later the camera hasn't moved and the town has grown out of the picture, with "Follow the town" still shown as on. A second B frees it. README.md doesn't say that a hold stops the camera.
2. **Should a reload lose the town without asking?** README.md says that it does. A town with 36 streets and ten rooms went back to one street and none. N asks before the same loss. Also, while the GPU is away the page says only "This page needs WebGPU.", which invites a reload, though the town would have come back by itself.
3. **Should a double click undo a pruning?** With "Prune a leaf" on, the first click prunes and turns the button off. The second dabs honeydew, which revives the leaf. Each follows README.md, but the viewer sees only a drop on a green leaf.
4. **Whose walk counts when silk is short?** README.md has idle ants "go first to drops that they can already walk to". An ant that's cut off from the nest may instead set out for a drop that the nest can reach and it can't, passing over one that it can. I saw that in 3 of 60 worlds, each with five minutes of pruning, gusts, dabs and bends, and never in one left alone. It may only need other words.

### What I tried, and found nothing wrong in

- Twelve towns left alone for four hours, and 37 for half an hour. I looked for a rose window spilling outside its ring, a standing room lost to a hole beside it, and leaves overlapping that aren't neighbors. A regrown leaf waited at most about four minutes for a seam.
- 36 half hours, 30 of them with pruning, gusts, dabs or long bends, looking for an ant stuck on one errand, or a withered leaf that hangs on with a way open.
- 76,000 new canopies of eight shapes, with no panic, and no leaf's middle out of the picture. Four had three or more outlying leaves, which README.md names as a limit, and each of those was one town by 540 seconds.
- Each twig of seed 1 held hard either way for seven minutes and then let go, with no leaves left tangled. The project's audit, which also tries the proved rules, passed on four worlds with such a hold and pruning.
- One dab on each leaf of two canopies, which was always reached within 100 seconds. Six dawns in each of six towns, which all tore some silk.
- On the page: a grown town in seven windows of phone and tablet size, whether a double tap on "Grow a new canopy" could land on the question's yes, losing the GPU with the help open, keys after a refusal is dismissed, 144 frames a second, a tab hidden for ten minutes, and a pixel ratio of 3. At 320 pixels wide, a grown town's row of figures loses its rounded ends, but can still be read.

A real GPU is still untried.
