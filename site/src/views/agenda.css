.duel {
  display: grid;
  grid-template-columns: minmax(0, 1fr) auto minmax(0, 1fr);
  align-items: center;
  gap: 0.5rem;
  font-size: 0.8rem;
  line-height: 1.25;
}

.duel > :first-child { font-weight: 600; text-align: end }

.decision { display: grid; grid-template-columns: minmax(0, 1fr) auto; align-items: start; font-size: 0.825rem }
