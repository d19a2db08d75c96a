.viewer { position: relative; display: grid }

.dark-screen {
  position: absolute;
  inset: 36px 0 0;
  display: grid;
  gap: 12px;
  place-content: center;
  justify-items: center;
  padding: 0 12px;
  color: var(--mint);
  text-align: center;
}

.look {
  height: auto;
  padding: 10px 24px;
  border: 0;
  border-radius: 99px;
  background: var(--glow);
  box-shadow: 0 0 44px #6fe9a488;
  color: var(--night);
  font-size: 1.1rem;
  font-weight: 700;
}

.look:hover { background: #d2ffe2 }
.look:focus-visible { outline: 2px solid white; outline-offset: 3px }

.sole { fill: #04301f; opacity: 0.12 }

@media (prefers-reduced-motion: no-preference) {
  .shadows { animation: warm-up 400ms ease-out }
}

@keyframes warm-up { from { opacity: 0.1 } }
