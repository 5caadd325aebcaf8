@import "stet/look";
@import "./styles/frame.css";
@import "./styles/street.css";
@import "./styles/cords.css";
@import "./styles/story.css";
@import "./styles/ledger.css";
@import "./styles/eulogy.css";

@palette { color: #b8432c; gray: warm; buttons: ink }
