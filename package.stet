stet 56 sha384:658c0ceddce032c2ec93ad0d6c2df790ca35b82e3f3ce2910de0543e517042ed50e513aa28f6096ac7d51be6bb79e9c1

// The sites that the page may load from or send to. It checks each address against this as it runs (stet doc NEEDS, Pages).
limits site
  may connect to self

  // The layouts are on none of these lines, so they can't call anything that knows the soil or the
  // true yields.
  only site/src/rules/study, site/src/views/soil_map may use site/src/rules/soil.stet
  only site/src/rules/study, site/src/rules/tally, site/src/views/chapters, site/src/views/reveal, site/src/views/workshop may use site/src/rules/crop.stet
  only site/src/rules/tally, site/src/reader, site/src/views/scoreboard, site/src/views/stage may use site/src/rules/study.stet
  only site/src/app, site/src/views/ may use site/src/reader.stet

  // Fields are made in one place, so no scoreboard can survey some of its own.
  only site/src/rules/study may use site/src/rules/soil.Field.new
  only site/src/reader may use site/src/rules/study.survey

ui site/

// The verdict, its words, its view and the chart. This folder can import nothing from the rest of
// the page and can use no port, so it can't reach the soil, or even name a type that holds it.
folder site/src/office restricted
  may use Views
