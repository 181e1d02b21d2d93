.tag {
  display: inline-grid;
  flex: none;
  place-items: center;
  min-width: 1.55em;
  height: 1.55em;
  color: white;
  border-radius: 1em;
  font: 700 var(--tag-size, 0.95rem) / 1 var(--font-sans);
}

.trade-0 { background: #7445c9 }
.trade-1 { background: #c22f78 }
.trade-2 { background: #0b7489 }
.trade-3 { background: #4353c7 }
.waiting { background: #77705f }
.taking { background: #247a3d }
.stray { background: #c2500a }
.stray.early { background: #5b6f8c }
