.sentence, .sentence > span {
  display: flex;
  flex-wrap: wrap;
  align-items: baseline;
  gap: 0.15rem 0.3em;
}

/* Each field looks like a word that has been inked into a blank. */
select, input {
  width: auto; min-width: 0; height: auto; min-height: 0; padding: 0.12rem 0.2em;
  border: 0; border-bottom: 1px solid #a88f5c; border-radius: 3px 3px 0 0; box-shadow: none;
  background: #eadbb466; color: #1d3d6b; font: inherit; font-style: italic;
  appearance: none; field-sizing: content; cursor: pointer;
}
input { min-width: 2em; text-align: center; font-style: normal; font-weight: 700; cursor: text; }
@supports not (field-sizing: content) { input { width: 3.5em; } }
select:hover, input:hover { background: #e6d09a; }
input:invalid { color: var(--wax); border-color: var(--wax); }
.verb { font-weight: 700; }
.unset { background: none; border-bottom-style: dotted; color: var(--faded-ink); }
