# Reviews

## 2027-01-08, at 7101bff

Places are meters east and south of the map's top left corner. "Saved" is the value of `progress` in the browser's local storage.

### Bugs, worst first

**1. A double tap on Next map can answer the next map before she has seen it, and that answer is saved.**
- Input: a touch screen, 390 by 800, with `{"seed":2,"answered":1,"right":1,"focus":"valley","hill":{"level":1}}` saved. Choose **Pick the stream instead**, **Alder Brook** and **Try another drop**. Then tap the middle of **Next map** twice, 200 ms apart.
- Right: Map 3 waits for her answer, with "1 of 2 right". Both taps were made on **Next map**, at least 400 ms before Map 3 appeared.
- Seen: Map 3 opens already answered, with "It doesn't reach Cedar Run" and "1 of 3 right". It counts as a misreading, and only **Start over** takes it back.
- It happened on 2 of seeds 1 to 12 at full speed, and on every try on seed 3 with Chromium's CPU slowed four times, as for a phone. It doesn't need practice: slowed, with `{"seed":3,"answered":4}` saved, a right outline and the same double tap answered Map 6, and earned a level for valleys. A mouse's double click did no harm.

**2. On a phone held sideways, a refused drop shows nothing.**
- Input: a touch screen, 844 by 390, with `{"seed":3}` saved. Answer the map, choose **Try another drop**, and tap (606, 861), in Alder Brook.
- Right: "One sentence tells her why" (TICKET.md).
- Seen: the map fills the screen, and nothing on it changes. The sentence is 150 pixels below the screen's edge. "Press where the next drop should fall" and "Practice: this doesn't count" are out of sight too.

**3. At 320 pixels wide, the header runs off the screen.**
- Input: a touch screen, 320 by 640, on any map.
- Right: the page fits, as it does at 390.
- Seen: the button reads "Field guid", and the page is 344 pixels wide.

### For the owner to decide

1. **Should the pen reach less far for a practice drop that's near its stream?** README.md names this gap, and it's common. On a phone 390 pixels wide without the close-up, the whole run is within the pen's reach for 26% of the places that take a drop (2,263 of 8,766, on 12 maps). Tracing the water to the stream then draws nothing, and nor does a tap on the stream, while the page still says "Drag from the drop to the stream". If she keeps following the water down the stream until a line appears, a third of those (753) are marked wrong. On seed 3's first map, put a drop at (1217, 614), drag to Cedar Run at (1269, 667), and go on down it to (1335, 621). She's told "Your line cuts across the slope".
2. **Should she be able to scroll while drawing on a phone held sideways?** At 844 by 390, after **Next map**, the map fills the screen, and the question and **Let it rain** are below it. A swipe to reach them draws a line. That leaves her the 20 pixels of margin at each side.
3. **Should a verdict allow for a speck?** README.md names this gap too, but the verdict contradicts itself. With `{"seed":53,"answered":4,"focus":"valley","hill":{"trouble":1},"valley":{"trouble":1},"ridge":{"trouble":1}}` saved, an outline that leaves the divide for (293, 376) "takes in ground that drains elsewhere", and yet its rain "meets Birch Creek above the culvert". It was 1 of 14,646 places just over 50 m from a divide, on 81 maps.
4. **Should a drop be refused anywhere on a stream's pale blue band?** The banks that count are a few meters off the painted ones. On seed 3's first map, (617, 134) is on the band, but takes a drop that "runs 5 m to Birch Creek, and falls 0 m".

### Tried, and found sound

- **The built page in Chromium,** by mouse, touch and keys: practice in the close-up and from the 3D model, a swipe while placing, a drag that ends off the map, shortcuts while a dialog is open, and double presses on the other buttons that answer or switch. A second tab followed an answer in the first, and started over during its practice. Full storage gives a warning.
- **14,400 places for a practice drop, on 12 maps:** no panic, no path that rises 10 cm, and no "too close to a divide" where the downpour's rain would have been fair. A sample of picks was judged and charted.
- **81 culverts, with every mix of misreadings:** the traced and the smoothed divide both pass either way round, with a mouse's reach or a finger's. None of 518,400 trickles stopped on dry ground. Of 162 saddle maps with a culvert, four of those that took the most tries loaded in 0.7 to 1.3 s.
- **The claims on saving:** in a scratch copy, `stet prove` refused both a save in **Try another drop** and the recording of a practice answer.

## 2027-01-08, at 0026799

A second review of the same code, which looked where the one above didn't: mostly at dealt drops, and at what a wrong turn is called. Places and "saved" are as above. The bugs above weren't tried again. Each example here was seen in the built page in Chromium, with a mouse at 1280 by 800 unless it says otherwise. The counts over thousands of maps come from the rules alone, built into a scratch program.

### Bugs, worst first

**1. A line that heads away from a saddle is blamed for taking it the wrong way.**
- Input: `{"seed":457,"answered":1,"focus":"valley"}` saved. Choose **Pick the stream instead** and **Dipper Beck**. Or draw due east from the drop at (407, 505) to (600, 505), and on to Alder Brook.
- Right: "cuts across the slope", which counts against hills. SPEC.md blames a line that "crosses a saddle the wrong way", and README.md adds one that "makes for the far side". This one runs along the hillside with its back to the saddle at (350, 550). It starts 73 m from that, and is ringed 116 m from it, where the rain still runs to the drop's own stream.
- Seen: "takes a saddle the wrong way", with the purple dashes behind the drop, where the line never goes. A misreading of saddles is saved, and the forecast is "More saddles next".
- On 34 of 4,000 maps, a straight line or a wrong pick was blamed on a saddle with its ring over 10 m further from that saddle than the drop is.

**2. A line that goes straight uphill from the drop can be told that it "leaves the valley floor".**
- Input: `{"seed":213,"answered":2,"focus":"valley"}` saved. Choose **Draw the path instead**, and draw due north from the drop at (621, 542) to Birch Creek. The water runs due south.
- Right: "climbs up a valley" or "climbs a hillside". She has read the slope backwards, and SPEC.md has the page find "where her line first climbs". README.md gives "leave the valley floor" for a line that goes wrong "without climbing".
- Seen: "Your line leaves the valley floor", ringed "20 m along, where it has risen 5 m". The advice is "Once water is in a valley it stays there", and not how to tell up from down.
- The steepest way up from the drop is called this on 84 of 4,000 maps.

**3. In the close-up, a double press that places a practice drop also draws a line.**
- Input: `{"seed":3}` saved. Answer the map, and choose **Try another drop** and **Zoom in**. Press twice at (860, 400), 150 ms apart, without moving.
- Right: a drop with a blank line, as there is without the close-up. A press "puts a drop there, also in the close-up, and draws nothing" (TICKET.md).
- Seen: the map slides between the presses, and a line runs 255 m east to (1115, 403). A double tap at 390 by 800 draws 307 m.

### For the owner to decide

1. **Should a ridge map's drop be allowed to fall in a valley?** README.md only tests "that the drop falls on the focus". On 29 of 1,000 ridge maps, the drop starts on what the program itself calls a valley floor, and its path never follows a ridge. With `{"seed":142,"answered":2,"focus":"ridge"}` saved, it falls below a summit and runs down a valley for all of its 310 m. Tracing that earns a level for ridges, and fades their shading.

### Tried, and found sound

- **75 maps in a row in the built page,** drawn, picked and outlined, rightly and wrongly, through to the last level and back down. After each, the saved progress and the shading matched a model written from README.md's rules, and the forecast named the right landform. Memory stayed under 8 MB.
- **4,000 dealt drops, with every focus and mix of misreadings:** no panic in judging 64,000 straight lines and 9,785 wrong picks. No path rose 5 cm between its points, and none crossed a saddle's purple dashes. 2,000 culvert maps were all dealt.
- **Right readings on 2,000 of those drops:** none was marked wrong when traced in the arrow keys' steps, along the rain from anywhere under the marker on a 2 m grid, or with a phone's reach and one lift of the finger on the way. Nor was the divide of any of 400 culverts, traced with such a lift.
- **The browser:** storage that's blocked or full, and a tab that's frozen or brought back by the Back button while another answers. Ctrl or Alt with a stream's letter, a right click or Backspace during a stroke, and an outline of 24,000 points. A double press on **Close** or **Cancel**, and a repeated Enter on **Start over**.
