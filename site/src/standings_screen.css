/* On a phone, the count of problems solved makes way for the points. */
@media (max-width: 32rem) {
  .reading-column :global(tr > :nth-child(3)) { display: none }
}
