# Reviews

## 2027-01-08, at 6e8e83d

I tried the built page in Chromium, with keys, a mouse and a touch screen, from 320 to 1280 pixels wide and at 15 to 144 frames a second. These all behaved:

- The same random moves, hurried and not, through a whole Morning shift, old lamp, Night shift and Piecework. The sheets and the charts' words matched, and Hurry stopped in just the frames that brought a noise or a fall.
- Held keys, keys on a slider or under two dialogs, results saved from two tabs, a worse result after a better one, and a reload.
- A Piecework of 600 signings, sorted by each column. Its verdicts match its speeds, and its pay adds up.

I also counted flashes at every pixel of the floor, the close-up and the replay. A flash is README.md's: a swing of 0.1 in relative luminance, and one back. With the dial left alone and the jiggle off, no pixel reached four a second, hurried or not.

### Bug: while the dial keeps turning, sharp spokes flash up to 14 times a second

**Input.** In The apprentice, put the lamp on wheel 3, type the rate 300, and wait a second. Then hold Shift+W for two seconds, at 30 repeats a second.

**Right answer.** No point flashes more than three times a second. README.md says that passing spokes never make one do so, and SPEC.md that the screen never flashes. The softening is allowed half a second to catch up, but this lasts longer, and it's an ordinary way to look for a rate.

**What it did.** The spokes stayed bright and sharp, and trembled to and fro. The worst point of the close-up flashed 14 times in one second, between about 0.02 and 0.7. A quarter of the close-up's pixels flashed four times or more, from hub to rim. Other ways to see it, on wheel 3 unless it says otherwise:

| Move | Most flashes in a second |
|-|-|
| Hold S from the opening rate of 437, with "reduce motion" on | 4 to 6, in each of three seconds running |
| Drag the slider from end to end in three seconds, with "reduce motion" on | 10 |
| Hold Shift+S from the mark 600 | 11, on the floor too |
| Hold Shift+W from 437, on wheel 1 or on wheel 2 | 5, or 10 |
| Hold Shift+W from 300, in a hurry | 10 |
| In the report, move "Moment" through a visit in which the dial was swept | 12, in the replay |

### Gaps that README.md names, for the owner to decide

- **Other things flash at single points too.** A shaking wheel's jiggle made 14 flashes a second with its bar at only 26%, and none with "reduce motion" on. An earlier ticket let that stay. With "reduce motion" on, a falling wheel made 9 in the second of its fall, and carrying the lamp to and fro over three stands, at about seven presses a second, made 7.
- **On a slow screen, Hurry eases off in ordinary play.** This bears on the open question. On the apprentice's wheel 3 at the mark 900, ten hurried seconds took 40 off the clock at 60 frames a second, 24 at 30, and 20 at 25. The button looks the same throughout.
- **Hurried spokes can go very nearly half a gap a frame.** Set that wheel's brake to 131 and hurry, at 60 frames a second: they go 0.46 to 0.49 of a gap each frame. That's within the rule, but a comment in scene.stet says that such a step "would seem to stand". I measured the step, and couldn't judge it by eye.
