.verdict {
  padding: 1px 10px;
  border: 1.5px solid var(--ink);
  border-radius: 99px;
  color: var(--ink);
  font-size: 0.85rem;
  font-weight: 700;
  white-space: nowrap;
}

.verdict-pinching { background: var(--deep-pink); color: white }
.verdict-snug { background: #ffdfae }
.verdict-perfect { background: var(--deep-mint); color: white }
.verdict-loose { background: #d3e6fb }
