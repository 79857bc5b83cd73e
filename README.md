# Streets That Fold Together

This is a small world to watch and to meddle with, in a browser. Weaver ants live in a flat, backlit canopy. They make chains across the gaps between leaves, haul the leaves together, and sew them with silk from their larvae. Each finished seam is a street, which draws off the very traffic that built it. A ring of streets encloses a room, which becomes a rose window, and the leaves around it turn to glass.

Left alone, the town takes about eight minutes to join every leaf. It glows by night, and a gust at each dawn leaves some of it to mend. Then its oldest leaves turn gold, fall and bud again, so it's always being rebuilt.

## Run it

You need Stet, and a browser that has WebGPU. Run this in the project's folder:

    stet run

It prints `Open http://127.0.0.1:8080`. Open that address, and you'll see orange ants already at work around their queen. If you've asked your device for less motion, the world starts paused, so press P.

**Tap a leaf that has no ants on it.** A golden drop of honeydew appears. The ants chain and sew their way toward it, and usually get there within a minute. In about that time the first rose window opens too, and "Rooms" at the bottom of the page starts to count. Press F to hurry them, or `?` for the help.

## What you can do

| To | Use | Or press |
|-|-|-|
| Dab honeydew | A tap on a leaf | T at the ring, or H for any leaf |
| Bend a twig | A drag on it or its leaves | B at the ring to take hold or let go |
| Steer the ring, which stands in for a pointer | | W, A, S and D |
| Look closer, or look around | The wheel, a pinch or a drag on the sky | +, - and the arrows |
| Follow the town | Its button | C |
| Prune a leaf | Its button, and then a tap | X, and then T |
| Blow a gust | Its button | G |
| Pause or hurry | Their buttons | P or F |
| Grow a new canopy | Its button | N |

## The rules

A leaf is about 20 units long, and an ant is two. The first three rules are the ones in SPEC.md.

### 1. A free ant joins the strongest nearby team that is making progress

An ant is free while it rests, roams or scouts, and then it listens for teams every 0.4 seconds. Strength is a count of ants, and a tie goes to the nearer team. The ant goes straight to its team, and only goes round if that way closes.

- **Nearby** means a walk of at most 24 units, with at most one crossing, by the shortest way that's open as the ant listens. The walk starts where the ant stands. If the ant is more than half a unit off its leaf, the walk goes by where it will come down.
- **A team has a file of ants for each stitch** of its seam. A file has places for two, or for enough to span the widest that the gap has been. An ant that there's no place for soon leaves on an errand.
- **A team is making progress** if in the last six seconds it has filled a place, narrowed its gap or gained a stitch.
- **Narrowing** goes by the widths of the seam's unsewn places, added up, and only counts while the team heaves. The team has to gain 0.4 units beyond where it last narrowed them, or where they've since closed by themselves. Or it has to win back lost ground: two units the first time, four the next, and so on. So a team that only sways soon stops drawing recruits, and gives up.

### 2. Ants cross between leaves only at a contact, a chain or a seam

They never use the twigs. The rule is applied as an ant steps off, so one that's already on its way still gets across if the way closes.

- **A contact** is wherever two leaves' drawn edges overlap or come within half a unit, with or without a team. Ants cross where the edges meet. Only neighbors have contacts, and those are leaves whose centers grew within 30 units of each other. Any others hang at different depths, even if a bend sweeps one over the other. The edges are tried at dots about half a unit apart, so a walk by a contact may be measured up to 0.6 units too long.
- **A chain** is any of a team's files whose bodies, as they're drawn, reach from edge to edge with no more than one unit of air in a stretch. How many ants the team has makes no difference. Ants cross a chain where it meets the two leaves. A team can't heave or be heard across a chain that doesn't reach. If the leaves touch somewhere else, the team is heard that way, but still can't heave.
- **A slid chain** has come off the pegs that it set out for, but still meets both edges. It's a way only if its team has no other hold. Ants know one place where it meets the edges, so a walk by it may be two units out.
- **Where there's a choice,** an ant crosses at the place that's most on its way. But it keeps to a seam unless a contact saves it more than six units.
- **Routes** over several leaves are mapped twice a second. An ant whose way has closed since then is held up at the gap.

### 3. Each stitch uses one unit of a larva's silk, and needs the edges to be touching

They have to touch at the place where it's sewn. The colony starts with 90 units, and a stitch that snaps is lost. A sip of honeydew that's brought home makes one unit, unless the larder already holds 90.

Ants build toward honeydew. But while the colony has fewer than 24 units, idle ants all forage, and go first to the drops that can be walked to from the nest.

### Rooms

Every ring of up to eight finished seams, with no street across it and no hole in it, is one room, however little space shows between its leaves. The seams of leaves that hang inside it don't count toward the eight.

A hole is the place of a fallen leaf, and it shows sky until the new leaf has a finished seam. It's wherever the stalk would hold that leaf, so a hard bend can swing a hole into a ring.

### A leaf's life

1. A leaf **turns** for 30 seconds. It gets a gold rim and midrib at once, and its panes go through gold to russet, and glow by night. It works like any other leaf. A new dab of your honeydew revives it, but wild honeydew doesn't, and nor does a drop that was already there.
2. Then it's **withered,** brown and dull. No ant steps onto it or hatches on it, and no route or team's call leads onto it. Teams at its gaps disband, and none starts. Its honeydew goes, and it takes no more. Its ants aren't free. They walk off by any open way with their loads and larvae, or wait if there's none.
3. It **falls** as soon as no ant is on it, hanging from it, or partway on or off, so **no ant ever falls with a leaf.** An ant that was hauling at one of its gaps counts until it has climbed back. Its stitches are lost, its rooms open, and it tumbles out of the picture, touching nothing. If it isn't clear within 60 seconds, it revives instead, with its seams.
4. Ten seconds after the fall, its stalk **buds.** The bud grows for 30 seconds, easing its neighbors aside, and is then a new green leaf with the old one's size and neighbors. From the fall until then, it has no contacts, teams, stitches or honeydew.

Only a green leaf can start turning. The nest never does, and at most six leaves are anything but green at once.

**Leaves turn by themselves** once finished seams have first joined every leaf, including any that has fallen, or after fifteen minutes if that's sooner. From then on, the oldest green leaf turns every 30 seconds, unless none can. Age counts from a leaf's first finished seam, and restarts if it revives. A tie goes to the lowest number. A leaf is passed over if it has never had a finished seam, or has a neighbor that isn't green.

### Pruning

While "Prune a leaf" is on, a tap dabs nothing. It starts a green leaf turning, whatever its age and its neighbors, and then the button goes off. The nest, a leaf that isn't green and a seventh leaf are refused with a line that says why. The button then stays on, as it does after a tap on the sky. X, Escape or a new canopy turns it off. Pruning and reviving show even while the world is paused.

For half a second after a pruning, a tap or T that would dab the same leaf does nothing, so a double click doesn't undo it. That's your own time, whether the world is paused or hurried.

### Gusts

A gust comes at each dawn, and when you ask. It blows for seven seconds of the world's time, and asking again meanwhile does nothing. Just once, 3.5 seconds in, it strips every leaf that's turning, however little that has turned. It does nothing to the life of any other leaf.

A stripped leaf is withered in every way but its colors, which it keeps. So it falls in that same step if it's clear of ants. Otherwise it hangs on until they've walked off, and a dab can't save it. It flies off to the right.

### Twigs and the camera

A gentle bend closes gaps, and a hard one tears seams. A twig that you drag or take with B lights up, and shines through its leaves, but a mere tap lights none. While B holds one, the line under the title says so. A twig stays held through the wheel and the camera's keys. A new press lets it go, and so does a second finger as it lands.

"Follow the town" is on in every new canopy, and goes off when you move the camera. When you turn it on again, the camera glides back within three seconds, even while the world is paused, or jumps there if you've asked for less motion. It may wait while a twig is held, and follows again when that's let go.

### Keeping the town

Once the town has had a room, even one that has since been torn, a new canopy asks first. Only "Grow a new canopy" in that question loses the town, and the world goes on behind it. A reload starts over without asking. If the browser takes its GPU away, the world waits, and after two seconds the page says that the town is kept unless you reload.

### How far the town reaches

Ants try a gap of 7.2 units or more only as a last resort, when no open ways and narrower gaps lead round it. A gap that has just beaten a team doesn't count for 30 seconds. A leaf or two that would grow six units or more from the rest of the canopy never grow.

**There's a limit.** If three or more leaves grow that far out, they all stay, and the town isn't sure to reach them. Sewing draws the town away from them, and a seam across more than about 12 units may never be finished.

Left alone, 398 of 400 random canopies became one town in under fourteen minutes, and one more in under sixteen. A rare one may never be whole all at once, as seed 520987 at a width of 1.8318195 times its height wasn't in forty minutes.

## What's proved, and what's only tested

Most proofs are about the *ledger,* a record of which leaf each ant is on, what lies between the leaves, where the silk is, and how far each leaf is through its life. No other module can write it, and the compiler checks who may ask it to: only a nurse sews, for example, and only a dab revives a turning leaf. The claims have the rules' numbers written out, so a limit that drifts in the code fails its proof.

**The ledger believes what it's told.** That it's told the true lengths, hears truly when an ant has come down, and takes each leaf through 60 steps a second is only tested. For that, an *audit* plays whole worlds, in calm and under a meddling viewer, and checks their steps against the leaves' real edges and the ants' real bodies.

**Joining a team**

- It's proved that, of the teams that an ant is told of, it picks the one that rule 1 says, and none only if none will do. No ant is in two teams or hauls at a gap that isn't beside its leaf, and a gap's count of haulers is right.
- It's proved that progress lasts exactly six seconds from when a team's record is told of it, that heaving a gap in by rule 1's amounts always counts, and that swaying alone can't draw recruits for ever.
- It's only tested which teams an ant hears, how far it has to walk, that it goes there, when a team heaves, and that the record is told the truth.

**Crossing**

- It's proved that an ant can cross a gap exactly when it's beside it, it isn't hauling, the far leaf is green or turning, and there's a stitch, a contact where it stands or a whole chain. Nothing else moves an ant to another leaf. A chain has real ants, and when one lets go, it's no way until it has been measured again.
- It's only tested where leaves touch, how much air a chain leaves, when a slid chain counts, where along a gap an ant crosses, and what routes it takes.

**Silk**

- It's proved that a stitch that's tried is sewn exactly when it isn't there yet, its ends are within half a unit, both leaves are green or turning, and the larva has silk. It takes one unit from the nurse's own larva, and a try that's refused changes nothing.
- It's proved that the colony starts with 90 units, that only storing a sip adds any, and that the silk in the larder, in larvae, in stitches and lost adds up to all that was gathered.
- It's only tested that each load is a sip from a drop, that it's stored and fed in the nest, that a nurse is beside her stitch, when seams tear, and that a colony with no silk soon gathers more.

**Rooms and reach**

- It's proved that a new canopy leaves out at most two leaves.
- It's only tested which leaves those are, which rings are rooms, and that a canopy becomes one town and goes on being rebuilt. The rooms are compared with a slow search of every ring, and 88 canopies are played until they're whole.

**A leaf's life, pruning and gusts**

- It's proved that no ant is ever on, hanging from or partway off a fallen leaf or a bud, that none takes hold at a withered leaf's gap, and that no stitch outlasts its leaf. A fall loses no other silk.
- It's proved that a leaf can start turning exactly when it's green, isn't the nest and wouldn't be a seventh. Unless it's revived or stripped, it then goes through its life in just the times above. Reviving a turning leaf makes it green, restarts its age and changes no other leaf.
- It's proved that, of the leaves that may turn by themselves, the one with the greatest recorded age is picked. That those ages are right is only tested, and so are the 30 seconds between turns, when they start, and which leaves are neighbors.
- It's proved that a gust's height strips a leaf exactly when it's turning, and never brings down a green one or a bud. That the height comes once, at 3.5 seconds, and reaches every leaf is only tested.
- It's proved that a tap that's meant to prune dabs nothing, that a pruning's time is recorded, and that no tap revives a leaf within half a second of its recorded time. It's only tested that a tap prunes or dabs the leaf under it, that taps have their true times, that the record lasts, and that the second click leaves no drop.
- It's only tested what a withered leaf does to teams, routes and honeydew, and that its ants walk off.

**Twigs and the camera**

- It's proved that a held twig is marked to be lit, except between a pointer's press and its release, and that B's hold is marked as B's until it's let go. With no twig in hand, each step tells the camera to follow.
- It's proved that a glide, the wheel, the camera's keys, a drag with no twig in hand and "Follow the town" each leave the world just as it was.
- It's only tested that the camera then moves, that two whole games end alike wherever it goes, that a drag lights its twig, that the page reports each release, and how leaves and twigs move.

**Keeping the town**

- It's proved that finding a room marks the town, and that a marked town is only replaced by the order to give it up. No other input changes its rooms, seams, ants or silk on the spot. The function that sends that order is only called after a yes.
- It's only tested that the mark lasts, that no key or button sends the order another way, and that the town outlasts its GPU.

**The picture** is only tested, by reading its pixels in Chromium and by running the shaders' formulas. It has only been drawn by a software GPU, so its frame rate on a real one hasn't been measured.

Nothing is checked as it runs but indexes, numbers' ranges and the `require` lines.

### Running the checks

    stet prove    # takes about ten seconds
    stet test     # takes about 20 minutes on four cores, and needs Chromium
    stet test site/src/tests/world/chains.tests    # runs one file, here in a second or two

Most of that time goes to the 80 canopies in world/reach.tests, and to drawing in software. `--only WORD` runs just the tests that have a word in their title.

## The code

It's all in site/src. The world runs on the CPU, and the GPU draws it without any images.

| | |
|-|-|
| rules/ | The ledger, silk, recruiting, progress and a leaf's life, with their claims |
| canopy/ | Twigs, stalks and soft-edged leaves, and how they grow and fall |
| town/ | Contacts, teams, chains, seams, routes, rooms, honeydew, trails and seasons |
| ants/ | How an ant walks, and what workers and nurses decide |
| world.stet | The town and its ants together |
| stage/ | What the viewer's input does, through the camera, the hand and the pruner |
| paint/ | The shaders, which start at scene.stet |
| app.stet, controls.stet, panel.stet | The page, with the claims on who may call the ledger |
| tests/world/ | Tests of the rules, with no page |
| tests/controls/ | Tests of what the viewer does, with a file for each control |
| tests/picture/ | Tests of how things look |
| tests/audit/ | The audit, which starts at audit.tests |
| tests/helpers/ | What tests share |

A test of just one module is beside that module, and so is a helper that needs its private parts. The spec functions, the numbers in claims, helpers/edges.tests and the audit's slow searches repeat the code on purpose. Keep them apart from it, or one slip would change both.

The page uses Stet's look, icons, dialog, toasts, tooltips and shortcuts, and extra/gestures. It leaves out extra/zoomable, which scales markup and pans at every drag, since here the GPU draws each zoom afresh and a drag has to bend a twig.
