@import "stet/look";
@import "./styles/art.css";
@import "./styles/layer.css";
@import "./styles/desk.css";
@import "./styles/board.css";
@import "./styles/tray.css";
@import "./styles/strata.css";
@import "./styles/notebook.css";
@import "./styles/dialogs.css";
@import "./styles/narrow.css";

@palette { color: #b4532a; gray: warm }

:root { --font-heading: "Iowan Old Style", "Palatino Linotype", Palatino, Georgia, "Liberation Serif", serif }
