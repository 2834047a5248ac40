@import "stet/look";
@import "./css/masthead.css";
@import "./css/scene.css";
@import "./css/figures.css";
@import "./css/dinosaur.css";
@import "./css/timetable.css";
@import "./css/wishes.css";
@import "./css/desk.css";
@import "./css/journey.css";
@import "./css/stars.css";
@import "./css/help.css";
@import "./css/share.css";
@import "./css/season-ticket.css";
@import "./css/layouts.css";

@palette { color: #1f6f5c; gray: warm }

:root {
  --font-heading: Rockwell, "Roboto Slab", Georgia, "DejaVu Serif", serif;
}
