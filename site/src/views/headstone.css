/* The stone is dark in both themes, so the people's colors take their dark-mode shades on it. */
.headstone {
  color-scheme: dark;
  position: relative;
  width: min(100% - 1.5rem, 27rem);
  margin: 0 auto 0.9rem;
  padding: 2rem 1.25rem 1.5rem;
  border-radius: 50% 50% 3px 3px / 5.5rem 5.5rem 3px 3px;
  background:
    radial-gradient(60% 22% at 8% 100%, #5c6f3f88, transparent),
    radial-gradient(90% 60% at 25% 8%, #ffffff1a, transparent),
    linear-gradient(165deg, #41474a, #272b2e);
  box-shadow: inset 0 0 0 9px #ffffff0d, inset 0 0 0 10px #00000059, 0 10px 24px -12px #000a;
  color: #f2eddf;
}

/* The plinth. */
.headstone::after {
  content: "";
  position: absolute;
  inset: 100% -0.75rem auto;
  height: 0.9rem;
  border-radius: 3px;
  background: linear-gradient(#565d5f, #303537);
}

.inscription {
  min-height: 15rem;
  margin: 0;
  font: 1.2rem / 2.3rem var(--font-carved);
  letter-spacing: 0.04em;
  text-align: center;
  text-shadow: 0 -1px 0 #000c;
  white-space: pre-wrap;
  overflow-wrap: anywhere;
  -webkit-user-select: none;
  user-select: none;
}

textarea.inscription {
  display: block;
  width: 100%;
  max-height: none;
  padding: 0;
  border: 0;
  outline: 0;
  box-shadow: none;
  background: none;
  color: inherit;
  resize: none;
}

textarea::placeholder { color: #b9bdb6; font-style: italic; }
.headstone:has(textarea:focus) { outline: 2px solid var(--ring); outline-offset: 2px; }

.piece { position: relative; }

/* This gives a space the same box as a word, so that their underlines meet. */
.space { display: inline-block; }

.underlines {
  position: absolute;
  inset: calc(50% + 0.62rem) 0 auto;
  display: grid;
  gap: 1px;
  pointer-events: none;
}

.underlines i { height: 2px; background: var(--person); }

.underlines::after {
  content: attr(data-label);
  position: absolute;
  top: 100%;
  left: 0;
  font: 0.62rem / 1.2 var(--font-sans);
  white-space: nowrap;
  color: #c9cdc6;
}

.suggested {
  position: absolute;
  inset: calc(50% - 0.75rem) 0;
  border: dashed var(--person);
  border-width: 1px 0;
  background: color-mix(in srgb, var(--person) 14%, transparent);
  pointer-events: none;
}

.suggested.shared { --person: #f2eddf; }
.suggested.first { left: -2px; border-left-width: 1px; }
.suggested.last { right: -2px; border-right-width: 1px; }

.suggested::after {
  content: attr(data-label);
  position: absolute;
  top: 100%;
  left: 0;
  font: italic 0.62rem / 1.2 var(--font-sans);
  white-space: nowrap;
  color: var(--person);
}

/* A word is a button that looks like the text around it. */
button.piece { all: unset; position: relative; cursor: pointer; }
button.piece:hover, button.piece:focus-visible { color: #fff; text-shadow: 0 0 8px #fff9; }
button.piece:focus-visible { outline: 2px solid #fff; outline-offset: -2px; border-radius: 3px; }

.inscription .piece.selected {
  background: linear-gradient(#f2eddf 0 0) center / 100% 1.3rem no-repeat;
  color: #1d2022;
  text-shadow: none;
}
