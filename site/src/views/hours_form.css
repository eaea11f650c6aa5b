.days { display: grid; grid-template-columns: auto 1fr 1fr; align-items: center; gap: 0.4rem 0.6rem; }
.days [type="time"] { min-width: 0; }

@media (max-width: 30rem) {
  .days { column-gap: 0.3rem; }
}
