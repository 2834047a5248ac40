@import "stet/look";
@import "./css/dinosaur.css";

@palette { color: #1f6f5c; gray: warm }
