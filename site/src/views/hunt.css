header { display: flex; align-items: center; gap: .9rem; margin-bottom: .5rem }
.advice { margin: .15rem 0 0; font-size: .9375rem; line-height: 1.25 }

header :global(.portrait) {
  flex: none;
  width: 4.75rem;
  padding: .4rem;
  border-radius: .6rem;
  background: radial-gradient(circle at 50% 35%, #7d6aa8, #241a3d 75%);
}
