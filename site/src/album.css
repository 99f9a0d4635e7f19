.heading {
  display: flex;
  align-items: baseline;
  justify-content: space-between;
}

ul {
  display: grid;
  gap: 0.5rem;
  margin: 0;
  padding: 0;
}

li {
  display: flex;
  align-items: center;
  gap: 0.4rem;
  margin: 0;
}

li img {
  display: block;
  width: 3.5rem;
}

.facts {
  display: grid;
  flex: 1;
}

.damaged { flex: 1 }
