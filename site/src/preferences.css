/* The controls sit on the attic's floor, which reaches past the room's padding to both walls. */
.controls {
  display: flex;
  flex-wrap: wrap;
  align-items: center;
  justify-content: center;
  gap: 0.5rem 1.4rem;
  margin-inline: -3.5cqw;
  padding: 0.6rem;
  border-top: 4px solid #5d3f29;
  border-radius: 0 0 10px 10px;
  background: #25180f;
}
