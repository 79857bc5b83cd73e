# Streets That Fold Together

Weaver ants in a flat, backlit canopy. They chain across the gaps between leaves, haul the leaves together on their springy stalks, and sew them with silk from their larvae. Each finished seam is a street, which draws foragers away from the long way round. A ring of up to eight seams encloses a room, which becomes a rose window, and the leaves around it turn to glass. Left alone, the town takes about eight minutes to join every leaf. It glows by night, and a gust at each dawn leaves some of it to mend. Then its oldest leaves turn gold, fall and bud again, so it's always being rebuilt.

- **Tap a leaf** to dab honeydew. The ants build toward it, and it feeds the larvae. But while the colony has fewer than 24 units of silk, idle ants all forage, and go first to drops that can be walked to from the nest.
- **Prune a leaf,** or X, makes the next tap start a green leaf turning, whatever its age and its neighbors, and dab nothing. Then the button goes off. The nest, a leaf that isn't green and a seventh leaf are refused with a line that says why, and the button stays on, as it does after a tap on the sky. X, Escape or a new canopy turns it off. Pruning and reviving show even while paused. For half a second after a pruning, a tap or T that would dab that same leaf does nothing, so a double click doesn't undo it. That's your time, whether the world is paused or hurried.
- **Drag a leaf or a twig** to bend the twig, which lights up and shines through its leaves. A gentle bend closes gaps, and a hard one tears seams.
- **Scroll or pinch** to look closer, and drag the sky to look around. The keys +, - and the arrows do the same. A held twig stays held through the wheel and those keys, but a new press lets it go, and so does a second finger as it lands.
- **Follow the town,** or C, is on in every new canopy, and goes off when you move the camera. Turned on again, it glides back to the town within three seconds, even while paused, or jumps there if you've asked for less motion. The camera may wait while a twig is held, and follows again when it's let go.
- **Blow a gust,** or G, strips the turning leaves, and so does the gust at dawn. A leaf with ants on it hangs on until they've walked off, and a dab can't save it.
- The other buttons pause, hurry and grow a new canopy. `?` lists the keys.
- **A new canopy asks first** once the town has had a room, even one that has since been torn. Only "Grow a new canopy" in the question loses the town, and the world goes on behind it. A reload starts over without asking.
- **With only a keyboard,** W, A, S and D steer a ring. T dabs honeydew or prunes there, and B takes hold of the twig there, or lets it go. That twig lights up at once, and until it's let go the line under the title says so. A mere tap lights no twig.

It needs a browser that has WebGPU. If the browser takes its GPU away for a while, the world waits, and after two seconds the page says that the town is kept unless you reload.

    stet run     # serves it at http://127.0.0.1:8080
    stet prove   # proves the rules
    stet test    # runs the tests, some of them in Chromium

## Its rules

1. **A free ant joins the strongest nearby team that is making progress.** An ant is free while it rests, roams or scouts, and then listens for teams every 0.4 seconds. Strength is a count of ants, and a tie goes to the nearer team. Nearby is a walk of at most 24 units, or about a leaf's length, with at most one crossing, by a way that's open as the ant listens. It's measured through whichever contact, chain or stitch makes it shortest. Other routes to the team's leaf make no difference. The walk starts where the ant stands, or if it's more than half a unit off its leaf, goes by where it will come down. The ant then goes straight to the team, and only goes round if that way closes.
   - A team is making progress if in the last six seconds it has filled a place in its files, narrowed its gap or gained a stitch.
   - It has a file for each stitch of its seam, with places for two ants, or for enough to span the widest that its gap has been. An ant that there's no place for soon leaves on an errand.
   - Narrowing goes by the widths of the seam's unsewn places, added up, and only counts while the team heaves. It has to gain 0.4 units of new ground, beyond where it last narrowed them or where they've since closed by themselves. Or it has to win back lost ground: two units the first time, four the next, and so on. So a team that only sways soon stops drawing recruits, and gives up.
2. **Ants cross between leaves only at a contact, a chain or a seam.** They never use the twigs. The rule is applied as an ant steps off, so one that's on its way when the edges part or a chain breaks still gets across.
   - Two leaves are in contact wherever their edges, as drawn, touch, overlap or come within half a unit, whether or not a team is working there. Ants cross where the edges meet. Two leaves that grew more than 30 units apart, center to center, are an exception. If a hard bend sweeps one over the other, they hang at different depths and have no contact. A fallen leaf or a bud has none either.
   - The edges are tried at dots about half a unit apart, so a walk by a contact may be measured up to 0.6 units too long.
   - Where there's a choice, an ant crosses at the place that's most on its way. But it keeps to a seam unless a contact saves it more than six units.
   - A chain is a way across only while its ants' bodies, where they're drawn, reach from edge to edge. Each body spans two units, and there may be no more than one unit of air in a stretch, at either end or between two ants. How many ants the team has makes no difference. Any of a team's files may be a chain. Ants cross a chain where it meets the two leaves, and a team is neither heard nor able to heave across one that doesn't reach. If the leaves touch somewhere else, the team is heard that way, but still can't heave.
   - A chain that has slid off its pegs is a way only if its team has no other hold. Ants know one place where it meets the edges, so a walk by it may be two units out.
   - Routes over several leaves are mapped twice a second, so they may lag by half a second. An ant whose way has closed since then is held up at the gap.
3. **Each stitch uses one unit of a larva's silk, and needs the edges to be touching** at the place where it's sewn. A sip of honeydew that's brought home makes one unit, unless the larder already holds 90. The colony starts with 90, and a stitch that snaps is lost.

### Rooms

Every ring of up to eight finished seams, with no street across it and no hole in it, is one room, however little space shows between its leaves. Only the ring's own seams count toward the eight, and not those of leaves that hang inside it. A hole is where a fallen leaf's stalk would hold it, so a hard bend can swing one into a ring.

### A leaf's life

1. **Turning** takes 30 seconds. The leaf gets a gold rim and midrib at once, and its panes go from green through gold to russet, and glow by night. It works like any leaf. A new dab of the viewer's honeydew revives it, by a tap, T or H. Wild honeydew doesn't, and nor does a drop that was already there.
2. **Withered,** it's brown and dull. No ant steps onto it or hatches on it, and no route or team's call leads onto it. Teams at its gaps disband, and none starts. Its honeydew dries. Its ants aren't free: they walk off by any open way, keeping their loads and larvae, or wait if there's none.
3. It **falls** as soon as no ant is on it, hanging from it, or partway on or off. An ant that was hauling at one of its gaps counts until it has climbed back. Its stitches snap and are lost, and its rooms open. It tumbles out of the picture, touching nothing. If it isn't clear within 60 seconds of withering, it **revives** instead: green again, with its seams.
4. Ten seconds after the fall, its stalk **buds.** The bud takes 30 seconds to reach the old leaf's size, easing its neighbors aside. Then it's a new, green, wild leaf, with the old one's neighbors, which are those that grew within 30 units.

A fallen leaf or a bud has no contacts, teams or stitches. Only green and turning leaves take honeydew. The hole shows sky: a ring round it is no room until the new leaf has a finished seam.

**A gust strips the turning leaves.** It blows for seven seconds of the world's time, and asking for another meanwhile does nothing. Just once, at its height 3.5 seconds in, it strips every leaf that's turning, however little it has turned. It does nothing to the life of any other leaf, so it never brings down a green one or a bud.

- A stripped leaf falls in that same step, with its stitches, rooms and honeydew. It keeps the colors that it had, and flies off to the right, touching nothing. Its stalk buds as after any fall.
- **No ant ever falls with a leaf, even in a gust.** So a stripped leaf that has an ant on it, hanging from it, or partway on or off hangs on until it's clear, and flies off then. Meanwhile it keeps its colors, but is withered in every other way: its ants walk off, a dab can't save it, and it revives if it isn't clear within 60 seconds.

**Which leaf turns.** A clock starts when finished seams first join every leaf, or at fifteen minutes if that's sooner. A pruned leaf that has fallen has to grow back and be joined too. After each 30 seconds, the oldest green leaf turns. Age counts from a leaf's first finished seam, and restarts if it revives. Ties go to the lowest number. The nest is passed over, and so are leaves that have never had a finished seam, and any with a neighbor that isn't green. At most six leaves are anything but green at once. If none can turn, that beat is skipped.

### How far the town reaches

- Ants try a gap of 7.2 units or more only as a last resort, when no open ways and narrower gaps lead round it. A gap that has just beaten a team doesn't count for 30 seconds.
- A leaf or two that would grow six units or more from the rest of the canopy never grow. That's about one canopy in 85.
- **The limit:** if three or more leaves grow that far out, they all stay, and the town isn't sure to reach them. Sewing draws the town away from them, and a seam across more than about 12 units may never be finished. Of 100,000 canopies, 26 had such leaves. 25 of those became one town within fifteen minutes, and the other in sixteen.

Left alone, seeds 1 to 80 and 398 of 400 random canopies of all shapes each became one town in under fourteen minutes, and half of them in under eight. One more took under sixteen. The last, seed 520987 at 1.8318195, had one leaf still to join at fifteen minutes, and was never whole in forty.

Fourteen minutes was also enough for the 100 canopies, of those 100,000, whose leaves would have grown farthest out. Of 100 with a leaf five to six units out, one took sixteen minutes, since few ants came to its corner. These figures and those of the limit are from older versions, which counted fewer rooms and so could have fewer ants. Their two times of sixteen minutes are from before leaves could turn.

### What's proved

Most of the claims are in site/src/rules. They're about the *ledger*, a record of which leaf each ant is on, what lies between the leaves, where the silk is, and how far each leaf is through its life. No other module can write it.

**The ledger believes what it's told.** That it's told the true distances, hears truly when an ant has come down, and takes each leaf through 60 steps a second is only tested. So is that the picture shows what it says.

The claims spell out their limits: half a unit to touch, one unit of air in a chain, a walk of 24 units, six seconds of progress, six leaves, and the times of a leaf's life. So a limit that drifts in the code fails its proof. Rounding a length for the ledger never takes it past one of them.

**Crossing**

- An ant can cross a gap exactly when it's beside that gap, it isn't hauling, the far leaf is green or turning, and there's a way over. A way is a stitch, edges that touch where the ant stands, or a chain with no more than a unit of air in a stretch. Nothing else moves an ant to another leaf.
- One leaf counts as a single crossing from another exactly when it's green or turning, and the gap between them has a stitch, a chain or a contact anywhere along it.
- A gap with no haulers has no chain. When an ant lets go, its chain is no way over until it has been measured again.

**Teams**

- Of the teams that an ant is told of, it picks the strongest that's nearby and making progress, and the nearer in a tie. It picks none only if there's no such team.
- A gap's count of haulers is the number of ants that have hold there. No ant is in two teams, hauls at a gap that isn't beside its leaf, or takes hold at a withered leaf's gap.
- A team counts as making progress for exactly six seconds after its record is told of a filled place, a stitch or a narrowing. Heaving a gap in by the amounts in rule 1 always counts.
- Swaying alone can't keep a team drawing recruits for ever. However widely its gap sways, and however often it loses its hold, only a limited number of narrowings count.

**Silk**

- A stitch that's tried is sewn exactly when it isn't there yet, its two ends are within half a unit, both leaves are green or turning, and the larva has silk. It takes one unit from that larva, and leaves the seam's other stitches alone. A try that's refused changes nothing.
- A nurse only tries with her own larva, and at most once in a step.
- Only sewing, snapping and a fall change a gap's stitches.
- The colony starts with 90 units of silk. Only storing a sip adds any, and that adds one unless the larder is full.
- The silk in the larder, in the larvae, in stitches and lost always adds up to all that was gathered.
- Measuring, crossing, taking hold, letting go, feeding, sewing and snapping each leave every other gap, ant and larva as it was. Only measuring changes a width.

**Leaves**

- No ant is ever on a leaf that's gone or still a bud, or hangs from one, or is partway off one. No stitch outlasts its leaf.
- The nest never turns, and at most six leaves aren't green. A leaf can start turning exactly when it's green, isn't the nest and wouldn't be a seventh.
- Reviving a turning leaf makes it green and restarts its age, and changes no other leaf.
- Unless it's revived or stripped, a leaf turns for 30 seconds and withers. It then falls as soon as it's clear of ants, or revives after 60 seconds. The fall loses that leaf's stitches, and no other silk. It buds 10 seconds later, and is green 30 after that, whatever the ants do.
- A gust's height strips a leaf exactly when it's turning, and a green leaf or a bud never falls at it. A stripped leaf falls in that step if it's clear of ants, and otherwise waits as a withered one. It grows back like any other. Stripping itself changes no other leaf, and no gap, ant or silk. That the height comes once, at 3.5 seconds, and reaches every leaf, is only tested.
- Of the leaves that may turn by themselves, the one with the greatest recorded age is picked, and the lowest numbered in a tie. None is picked only if none may. **That those ages are right is only tested:** that they start at the first finished seam, count up, and restart when a withered leaf revives. So are the clock, and which leaves are neighbors.
- A new canopy leaves out at most two stray leaves. Which leaves are strays is only tested.

**The viewer**

- A tap that's meant to prune dabs nothing. That it prunes the leaf under it is only tested.
- A tap that prunes a leaf has its time recorded, and no tap revives a leaf within half a second of its recorded time. That the record lasts, that such a tap leaves no drop, that any other tap still dabs, and that taps are given their true times are only tested.
- Finding a room marks the town as having had one. While it has that mark, only the order to give up the town replaces it, and the function that sends that order is only called after a yes to the question. That the mark lasts as the world plays on, and that no key or button sends the order another way, are only tested.
- In such a town, no other input changes the rooms, the seams, the ants or the silk on the spot. A bend, a pruning or a gust can still cost it rooms and seams as the world plays on.
- With no twig in hand, each step tells the camera to follow. A held twig is always marked to be lit, except between a pointer's press and its release. A hold that B takes is marked as B's until it's let go. That the camera then moves, that a drag lights its twig, and that the page draws the light, shows the line and reports each release are only tested.
- Turning following on or off leaves the world just as it was. So does moving the camera by a glide, the wheel, the keys, or a drag with no twig in hand. That two whole games then end alike is only tested.

The compiler also checks that only a nurse sews or feeds a larva, that only a forager's delivery or a new town stores a sip, and that only an ant's walking asks to cross. Snapping, measuring and starting a ledger each have just one caller too, only a dab revives a turning leaf, and only the seasons' step strips one. Those claims are in app.stet.

### What's only tested

The proofs stop at what the ledger and a team's record are told. For the rest, the audit in site/src/audit plays three worlds while a viewer meddles, three more while they also prune, two with pruning and one gust after another, one with six leaves round the nest pruned at once, four in calm weather, one through a dawn and four until they've reached their outlying leaves, and checks each step against the leaves' real edges and the ants' real bodies.

- That the ledger is told the true widths and the true air in each chain, and that the stitches on the leaves are the ones in the ledger.
- Where along a gap an ant crosses. The audit wants each crossing to be at a contact, along a chain, or along stitches that are sewn just then.
- Finding where two leaves touch. The audit compares that with a slow search of the whole edges, to within rule 2's 0.6 units, at every crossing and choice, and for all neighbors twice a second.
- Which teams an ant hears, how far it has to walk, and that it then goes over and takes hold. The audit finds the stitches, the files that reach and the walk's start for itself, at every choice. For an ant that's out over a gap, it watches a copy come down. A walk by a chain that has slid is judged to within two units.
- That a team's record is told the truth. The audit keeps its own diary of each team's places, widths and stitches, and compares the two at every step. Ten times a second, it checks that a team heaves just when it has hold of both leaves. stalling.tests tries each kind of progress alone.
- That each load is one sip from a drop, that silk is gathered only as a load is put down in the nest, that larvae only feed there, and that the nurse whose larva pays for a stitch is beside it.
- Which rings are rooms. Twice a second, the audit compares the town's rooms with a slow search of every ring of seams. The same is done for two towns with leaves' tips sewn across each other, and for four that are left alone for half an hour, whose rooms may only change when a seam or a hole does. rings.tests follows single rings, and reads a rose window with a leaf hanging in it.
- The motion of leaves and twigs, routes, foraging, tearing, and that a colony with no silk soon gathers more.
- What a withered or fallen leaf does to the rest of the town. At every step, the audit checks that such a leaf has no teams, honeydew or routes onto it, that its ants aren't free and keep their loads, and that a fallen leaf or a bud has no contacts, seams or rooms. It checks that no ant's body is left in the air by a fall, and that a leaf with silk to leave by falls within six seconds. pruning.tests follows single leaves, and the sky in their holes.
- That a gust strips at its height. The audit counts each gust's steps for itself, and checks that every turning leaf falls just then unless it has ants, and that none is stripped at any other time. stripping.tests follows single leaves, with and without ants. windfall.tests follows the flight, and foliage.tests the colors.
- That the town goes on being rebuilt. seasons.tests plays seeds 1 to 4 for half an hour. In their second quarter hour they sew 540 to 730 stitches. It also checks that seed 1 plays as it did before leaves could turn, until the first one does.
- That a canopy becomes one town. reach.tests plays seeds 1 to 80, which takes about ten minutes, and the eight of 5,000 canopies with the loneliest leaves.
- The picture and the controls. app.tests looks in the picture for leaves, wood, sky, ants, the queen, loads, larvae, chains, stitches and their flashes, a snapped stitch's flying ends, busy and quiet roads, trails, drops, a bent twig, rooms, glass and night. held_twig.tests reads a held twig's shading and the panes in front of it. crowds.tests reads lone and overlapping ants. autumn.tests reads pruned, golden, withered, falling and budding leaves, by day and by night, and one that a gust blows away. shears.tests tries the button that prunes, and double_click.tests the taps that follow it. scene.tests runs the shaders' formulas to check that a room's heart glows by night in every palette, that an ant outshines a wild leaf all night, that it's outlined at every hour, and that the colors of a leaf's life differ at every hour. outage.tests takes the GPU away, holding.tests takes hold of twigs and lets them go, replanting.tests tries each command's key and each button on a town with rooms, and following.tests and stage.tests follow the camera.

Nothing is checked at run time but indexes, numbers' ranges and the `require` lines.

It has only been run on a software GPU, so its frame rate on a real one hasn't been measured.

## The code

It's all in site/src. The world runs on the CPU, and the GPU draws it without any images.

| | |
|-|-|
| rules/ | The ledger, silk, recruiting, progress and a leaf's life, with their claims |
| audit/ | The tests that hold whole worlds to the rules |
| canopy/ | Twigs, stalks and soft-edged leaves, and how they grow and fall |
| town/ | Contacts, teams, chains, seams, routes, rooms, honeydew, trails and seasons |
| ants/ | How an ant walks, and what workers and nurses decide |
| paint/ | The shaders. Start at scene.stet |
| world.stet, stage.stet | The whole world, and the camera and the viewer's hand |
| app.stet, controls.stet, panel.stet | The page |

The page uses Stet's look, icons, dialog, toasts, tooltips and shortcuts, and extra/gestures. It leaves out extra/zoomable, which scales markup and pans at every drag, since here the GPU draws each zoom afresh and a drag has to bend a twig.
