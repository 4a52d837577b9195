.board {
  border: 6px solid #b58a56;
  border-bottom-width: 12px;
  border-radius: 8px;
  background: radial-gradient(ellipse at 30% 20%, #315a49, #1f3d34);
  box-shadow: 0 3px 8px #0003;
  color: #f6f3e6;
}

p { margin: 3rem 1rem; font: italic 1.25rem var(--font-heading); text-align: center }

.staircase {
  display: flex;
  align-items: end;
  justify-content: safe center;
  gap: 0.4rem;
  margin: 0;
  padding: 0.8rem 1rem 0;
  overflow-x: auto;
  list-style: none;
}

li { flex: 1 0 5.2rem; min-width: 0; max-width: 14rem; margin: 0; text-align: center }

strong { display: block; padding-bottom: 0.25rem; font: italic 1.35rem var(--font-heading) }

/* A long name mustn't raise its step. */
.method { display: -webkit-box; max-width: 100%; overflow: hidden; -webkit-box-orient: vertical; -webkit-line-clamp: 2 }

.step {
  display: flex;
  flex-direction: column;
  align-items: center;
  gap: 0.25rem;
  min-height: calc(5.9rem + var(--level) * 1.7rem);
  padding: 0.45rem 0.3rem 0.3rem;
  border: 1.5px dashed #f6f3e655;
  border-top: 4px solid var(--tone);
  border-bottom: 0;
  line-height: 1.2;
}

small { margin-top: auto; color: #d5dccb }
.done .step { border-inline-color: transparent; background: #0003 }
[aria-current] .step { border-inline: 1.5px solid var(--tone); background: #ffffff1c }

/* On a phone the letters stand for the methods, which the list below names. A word that's wider
   than its step is cut short there, since it would otherwise be in several pieces. */
@media (width < 36rem) {
  .staircase { gap: 0.2rem; padding-inline: 0.4rem }
  li { flex-basis: 3rem }
  strong { overflow: hidden; font-size: 1rem; overflow-wrap: normal; text-overflow: ellipsis }
  .step { min-height: calc(2.6rem + var(--level) * 1.1rem) }
  .method, small { display: none }
}
