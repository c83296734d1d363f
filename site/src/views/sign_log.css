.sign-log { max-height: 26rem }

.answer {
  display: inline-block;
  min-width: 1.9rem;
  padding: 0 0.45rem;
  border-radius: 1rem;
  color: white;
  font-weight: 700;
  text-align: center;
}
