/* A phone's number pad has no way to type "ft". */
@media (pointer: coarse) {
  .with-letters { display: none }
}
