# Reviews

## 2027-01-08, at 6e8e83d

I tried the built page in Chromium, with keys, a mouse and a touch screen, from 320 to 1280 pixels wide and at 15 to 144 frames a second. These all behaved:

- The same random moves, hurried and not, through a whole Morning shift, old lamp, Night shift and Piecework. The sheets and the charts' words matched, and Hurry stopped in just the frames that brought a noise or a fall.
- Held keys, keys on a slider or under two dialogs, results saved from two tabs, a worse result after a better one, and a reload.
- A Piecework of 600 signings, sorted by each column. Its verdicts match its speeds, and its pay adds up.

I also counted flashes at every pixel of the floor, the close-up and the replay. A flash is README.md's: a swing of 0.1 in relative luminance, and one back. With the dial left alone and the jiggle off, no pixel reached four a second, hurried or not.

### Bug: while the dial keeps turning, sharp spokes flash up to 14 times a second

**Input.** In The apprentice, put the lamp on wheel 3, type the rate 300, and wait a second. Then hold Shift+W for two seconds, at 30 repeats a second.

**Right answer.** No point flashes more than three times a second. README.md says that passing spokes never make one do so, and SPEC.md that the screen never flashes. The softening is allowed half a second to catch up, but this lasts longer, and it's an ordinary way to look for a rate.

**What it did.** The spokes stayed bright and sharp, and trembled to and fro. The worst point of the close-up flashed 14 times in one second, between about 0.02 and 0.7. A quarter of the close-up's pixels flashed four times or more, from hub to rim. Other ways to see it, on wheel 3 unless it says otherwise:

| Move | Most flashes in a second |
|-|-|
| Hold S from the opening rate of 437, with "reduce motion" on | 4 to 6, in each of three seconds running |
| Drag the slider from end to end in three seconds, with "reduce motion" on | 10 |
| Hold Shift+S from the mark 600 | 11, on the floor too |
| Hold Shift+W from 437, on wheel 1 or on wheel 2 | 5, or 10 |
| Hold Shift+W from 300, in a hurry | 10 |
| In the report, move "Moment" through a visit in which the dial was swept | 12, in the replay |

### Gaps that README.md names, for the owner to decide

- **Other things flash at single points too.** A shaking wheel's jiggle made 14 flashes a second with its bar at only 26%, and none with "reduce motion" on. An earlier ticket let that stay. With "reduce motion" on, a falling wheel made 9 in the second of its fall, and carrying the lamp to and fro over three stands, at about seven presses a second, made 7.
- **On a slow screen, Hurry eases off in ordinary play.** This bears on the open question. On the apprentice's wheel 3 at the mark 900, ten hurried seconds took 40 off the clock at 60 frames a second, 24 at 30, and 20 at 25. The button looks the same throughout.
- **Hurried spokes can go very nearly half a gap a frame.** Set that wheel's brake to 131 and hurry, at 60 frames a second: they go 0.46 to 0.49 of a gap each frame. That's within the rule, but a comment in scene.stet says that such a step "would seem to stand". I measured the step, and couldn't judge it by eye.

## 2027-01-08, at a75df14

A second look at the same code, built and run in Chromium, in places that the review above left. These behaved:

- **The replay against the shift.** I played a whole Piecework, Morning shift and Night shift at random, and noted "Seems to…" and the lamp's rate four times a second. Then I sorted the sheet, opened each row's chart and stepped through it. All 2,250 readings that I compared had the same motion, rate and time, and the speed and seconds fooled agreed with the replay in all 62 rows that I compared. I left out two more rows, whose replays had one reading more than my notes, which stopped just before the whistle.
- Odd rates in the box (other scripts' digits, fractions, separators, huge numbers), however it's left. Escape, P and Enter in quick succession around the dialogs, and keys after a click on nothing.
- Twenty windows from 320 by 568 to 2560 by 1300, in four shifts, with no sideways scroll of the page.
- Thirty-six shifts without a reload, which left no more nodes, listeners or drawing loops than twelve did.

### Bug: spokes also flash with the dial left alone, from the brake or a belt's fault

This is the rule that the review above found broken, but that review and README.md put it down to the dial alone. A fix has to cover these cases too.

**Input.** With "reduce motion" on, in The apprentice, put the lamp on wheel 3, set the mark 600, and wait a second. Then hold Shift+D for half a second, at 30 repeats a second.

**Right answer.** No point flashes more than three times a second, as README.md says of passing spokes. Its half second for the softening to catch up doesn't cover a slower drag of the brake, which was still flashing in its second second.

**What it did.** The worst point of the close-up flashed 5 times in one second, and 16% of its pixels flashed four times or more. Other ways to see it, at 60 frames a second:

| Wheel and rate | Move | Most flashes in a second |
|-|-|-|
| The apprentice's 3, at 600 | Drag the brake from 120 to 240 in two seconds | 5 |
| The same, at the opening 437 | Hold Shift+A | 7 |
| The same, at 437 | Swing the brake from 220 to 20 and back every four seconds | 7, with 38% of the pixels at four or more |
| The old lamp's 720 rpm with 16 spokes, at the mark 384 | Drag the brake from 120 to 240 in one second | 9 |
| The same | Press Shift+D four times a second | 6 |
| The old lamp's 1200 rpm with 16 spokes, standing true at the mark 400 | **None.** Its belt slips by 54 rpm (seed 304, wheel 7, at 0:35) | 6 |

The last needs no move at all. I watched four belt slips of 54 to 59 rpm on wheels of 15 or 16 spokes. Each made 5 or 6 flashes at the wheel's lowest mark, and 4 at its highest.

### Bug: a double tap on "Back to work", or a double click on a shift, moves the brake

**Input.** On a touch screen of 390 by 664, begin The full dozen, and set a chalk mark on a sound wheel 1 (seed 6 has one). Press "Pause & help", and then tap the middle of "Back to work" twice, about a fifth of a second apart.

**Right answer.** The shift goes on with the brake at 120, as it does after one tap. The player never reached for the brake, and a second tap that lands on a button, such as "Tighten 10" or "Sign off", is ignored.

**What it did.** The second tap landed on the brake's slider, and moved it to 152. The wheel went from standing still to running backward, and after clocking out it had fallen at 2:12, against 3:11 with one tap. A player who moves straight on to another wheel has no sign of it until its bar grows.

It depends on what lies under the button. At 360 by 660, the brake went to 138. With a mouse at 1366 by 650, a double click on "Night shift", a fifth of the way along it, began the shift with wheel 1's brake at 43. At 1280 by 800, one on "The old lamp" moved the lamp's rate.

### Smaller things, for the owner to decide

- **A reload drops a shift without asking.** README.md names this limit. "Abandon shift" loses the same work, and asks first.
- **In a high-contrast theme, the chart's legend loses all five of its swatches,** so nothing says which line or band is which. In a light one, the chart's cursor is nearly white on white.
- **"Seems to barely creep backward" can run off its panel,** which then scrolls sideways. It's 18 pixels over at 320 wide. With the browser's font size at 20, it's 33 over at 360 wide, and 47 at 844 by 390.
- **With a Russian keyboard layout, the keys W and D did nothing.** The keys go by letter, and not by place.
