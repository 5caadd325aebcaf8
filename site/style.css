@import "stet/look";
@import "./styles/frame.css";
@import "./styles/street.css";

@palette { color: #b8432c; gray: warm; buttons: ink }
